{"PENN": {"intercept": 0, "close": 1.1, "pressure": 0, "volatility": 0.5}}
