
2013106990 10918 24 2 4015
