{"AAA": {"intercept": 0.02, "close": 1, "pressure": 0}}
