{"ACME": {"intercept": 0, "close": true, "pressure": 0}}
