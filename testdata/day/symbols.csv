symbol,tick,collar_low,collar_high,previous_close
ACME,0.01,9.50,10.50,10.00
BOLT,0.01,19.00,21.00,20.00
CORK,0.01,28.50,31.50,30.00
DYNE,0.05,38.00,42.00,40.00
ELMS,0.01,47.50,52.50,50.00
FERN,0.01,57.00,63.00,60.00
