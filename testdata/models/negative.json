{"BBB": {"intercept": -0.25, "close": 1, "pressure": 0}, "AAA": {"intercept": 0.02, "close": 1, "pressure": 0}}
