{"AAA": {"intercept": 0, "close": 1, "pressure": 0}, "BBB": {"intercept": 0.4, "close": 1, "pressure": 0}, "CCC": {"intercept": 0.3, "close": 1, "pressure": 0}}
