{"A": {"intercept": 0.03, "close": 1, "pressure": 0}}
