symbol,side,price,quantity
ACME,buy,10.02,300
ACME,sell,10.02,200
BOLT,buy,20.02,500
BOLT,buy,20.01,100
BOLT,sell,20.00,500
CORK,buy,30.10,400
CORK,sell,29.90,400
DYNE,buy,market,900
DYNE,sell,41.00,200
DYNE,sell,45.00,700
ELMS,buy,49.90,100
ELMS,sell,50.10,100
FERN,buy,70.00,100
FERN,sell,69.00,100
