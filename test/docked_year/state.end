
3960726887 8900 20 2 4351
