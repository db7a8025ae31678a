
428040812 3702 12 2 1950
