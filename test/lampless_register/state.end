
3443267429 2069 7 2 1687
