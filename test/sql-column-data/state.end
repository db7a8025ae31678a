
2660018184 3658 11 2 2201
