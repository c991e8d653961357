{"BRK,B": {"intercept": 0.01, "close": 1, "pressure": 0}}
