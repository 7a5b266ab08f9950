expect nearest_sample(2.5) == 3 and nearest_sample(-2.4) == -2
expect nearest_sample(40_000.0) == 32_767 and nearest_sample(-40_000.0) == -32_768
