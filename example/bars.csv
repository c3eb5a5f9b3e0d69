date,market,symbol,open,high,low,close,volume
2024-01-02,XNYS,AAA,89,92,88,90.00,100
2024-01-03,XNYS,AAA,90,93,89,910.0,120
2024-01-04,XNYS,BBB,91,91.50,90,92.00,150
2024-01-05,XNYS,BBB,30.75,31.25,30.50,31.00,N/A
