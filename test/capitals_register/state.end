
1446054260 2185 5 2 1957
