id,date,market,kind,old_symbol,ratio,issued
N3,2024-01-05,XNYS,split,BBB,3:1,2024-02-01
