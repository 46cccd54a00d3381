# Fair Pay for Unfinished Work

An HTTP service for a school's freelance job pool. SPEC.md says what it's for.
