
1600224177 3272 11 2 1800
