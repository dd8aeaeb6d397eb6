1000 20 T start
