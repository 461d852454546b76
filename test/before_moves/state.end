
269074541 15586 14 3 9878
