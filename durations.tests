expect samples_in(10, 44_100) == 441
