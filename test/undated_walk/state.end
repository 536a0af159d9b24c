
2995508386 10820 17 2 4747
