
1373486897 5986 10 2 2082
