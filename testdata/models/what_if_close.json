{"AAA": {"intercept": 32, "close": 0, "pressure": 0}, "BBB": {"intercept": 0.01, "close": 1, "pressure": 0}, "CCC": {"intercept": -10, "close": 1, "pressure": 0}}
