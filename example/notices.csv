id,date,market,kind,old_symbol,new_symbol,instrument,ratio
ACME,2024-01-02,XNYS,list,,AAA,,
BOLT,2024-01-02,XNYS,list,,BBB,,
N1,2024-01-04,XNYS,rename,AAA,BBB,,
N2,2024-01-04,XNYS,rename,BBB,AAA,,
N3,2024-01-05,XNYS,split,BBB,,,2:1
N4,2024-01-05,XNYS,delist,AAA,,,
CORK,2024-01-08,XNYS,list,,AAA,,
