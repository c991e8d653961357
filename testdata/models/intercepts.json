{"A": {"intercept": 0.03, "close": 1, "pressure": 0}, "BIG": {"intercept": 35, "close": 1, "pressure": 0}, "LOW": {"intercept": 1.5, "close": 1, "pressure": 0}, "UP": {"intercept": 0.5, "close": 1, "pressure": 0}}
