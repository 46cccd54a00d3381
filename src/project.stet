// One project, from the day that it's posted. Nothing here knows about HTTP or the store.
import ./terms { Terms }

pub data Project { terms: Terms }
