{"ACME": {"intercept": 0, "close": 1}}
