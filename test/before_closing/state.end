
3843220130 8985 26 2 3923
