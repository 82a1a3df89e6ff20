
4050987317 7362 15 2 4351
