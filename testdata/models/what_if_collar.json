{"EEE": {"intercept": 0, "close": 1, "pressure": 0}}
