{
  "ACME": {"intercept": 0.5, "close": 1, "pressure": 0.25},
  "HALFWAY": {"intercept": -0.035, "close": 1, "pressure": 0},
  "NEGATIVE": {"intercept": -20, "close": 1, "pressure": 0},
  "ZERO": {"intercept": 0, "close": 0, "pressure": 0},
  "INFINITE": {"intercept": 0, "close": 1e308, "pressure": 0}
}
