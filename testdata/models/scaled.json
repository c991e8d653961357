{"PENN": {"intercept": 0, "close": 1.1, "pressure": 0}}
