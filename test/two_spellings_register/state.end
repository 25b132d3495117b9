
2226014270 2575 6 3 2276
