
2484343025 13509 38 2 3860
