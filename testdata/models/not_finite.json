{"ACME": {"intercept": NaN, "close": 1, "pressure": 0}}
