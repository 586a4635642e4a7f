
3896460028 2514 9 2 1762
