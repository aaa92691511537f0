expect force(0.001) == "1 N"
expect signed(0) == "0.00"
expect meters(10) == "10 m"
expect station(-0.04) == "0.0" and station(-0.06) == "-0.1"
