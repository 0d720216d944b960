
1069254396 16044 28 2 5363
