
2294060269 7058 8 2 1982
