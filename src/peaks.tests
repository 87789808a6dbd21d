expect first_peak([1.0, 3.0, 3.0, 2.0]) == 1
