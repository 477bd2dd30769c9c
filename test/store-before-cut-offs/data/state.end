
3747469192 6801 8 2 1891
