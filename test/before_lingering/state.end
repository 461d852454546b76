
2794859217 12202 21 2 8145
