-0.8522008497671888
-0.4970340746900952
[1, -0.5753861119575491]
0.87627359447182
1.0680728291464654
0.7408773385396461
