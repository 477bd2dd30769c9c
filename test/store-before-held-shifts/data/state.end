
1290400156 4231 6 2 1631
