
2207432552 13792 24 2 5537
