expect samples_in(10, 44_100) == 441
expect samples_in_micros(500, 44_100) == 22 and samples_in_micros(125, 8_000) == 1
