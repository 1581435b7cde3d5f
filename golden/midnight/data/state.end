
2590905154 7835 12 2 5208
