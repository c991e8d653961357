{"AAA": {"intercept": 0, "close": 1, "pressure": 0}, "BBB": {"intercept": 0, "close": 1, "pressure": 0}, "CCC": {"intercept": 0, "close": 1, "pressure": 0}, "DDD": {"intercept": 0, "close": 1, "pressure": 0}, "EEE": {"intercept": 0, "close": 1, "pressure": 0}}
