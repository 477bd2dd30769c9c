
557614049 4219 6 2 1631
