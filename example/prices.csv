date,market,symbol,close,issued
2024-01-02,XNYS,AAA,90.00,
2024-01-02,XNYS,BBB,12.50,
2024-01-03,XNYS,AAA,910.0,
2024-01-04,XNYS,AAA,6.10,
2024-01-04,XNYS,BBB,92.00,
2024-01-05,XNYS,AAA,6.10,
2024-01-05,XNYS,BBB,31.00,
2024-01-08,XNYS,AAA,200.00,
2024-01-08,XNYS,BBB,30.50,
2024-01-03,XNYS,AAA,91.00,2024-02-01
