
1617951886 13058 22 2 8392
