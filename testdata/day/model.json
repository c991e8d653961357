{
  "ACME": {"intercept": 0.01, "close": 0.999, "pressure": 0.04},
  "BOLT": {"intercept": -0.02, "close": 1.001, "pressure": 0.07},
  "CORK": {"intercept": 0.035, "close": 1.0, "pressure": 0.12},
  "DYNE": {"intercept": 0.1, "close": 0.998, "pressure": 0.2},
  "ELMS": {"intercept": 0.0, "close": 1.0, "pressure": 0.15},
  "FERN": {"intercept": 0.05, "close": 1.002, "pressure": 0.3}
}
