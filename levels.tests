expect level([1, -7]) == 5.0
expect level([101, 93], 100.0) == 5.0
expect level([-32_768]) == 32_768.0
expect level([0, 0]) == min_level and level([]) == min_level
expect mean([1, -7]) == -3.0 and mean([]) == 0.0
