{"PENN": {"intercept": -0.25, "close": 1, "pressure": 0}, "ZERO": {"intercept": 0, "close": 0, "pressure": 0}, "HUGE": {"intercept": 0, "close": 1e+308, "pressure": 0}}
