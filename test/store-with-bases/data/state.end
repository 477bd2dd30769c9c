
2265075382 9411 10 2 1983
