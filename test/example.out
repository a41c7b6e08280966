Lots that qualify                      4  of 7
Duty saved                     13,866.00  USD
Duty lost                       7,320.00  USD
Lost for want of declarations   7,320.00  USD

Declarations to ask for, in order
request  part        supplier            from        until       lots  duty rescued    in all
1        controller  Laredo Circuits     2026-08-10  2026-11-16     1      4,230.00  4,230.00
2        housing     Fundicion Saltillo  2026-10-05  2026-11-16     2      3,090.00  7,320.00

Qualifying lots, with the easiest to fail first
lot    product  method      content  needed     margin  duty saved  fails with
F-103  fan      build-down   60.72%  60.00%     332.00    2,162.00  sale price down 1.81%
P-201  pump     net cost     57.72%  50.00%   3,763.60    1,320.00  foreign prices up 36.54%
H-301  harness  net cost     80.60%  70.00%  12,776.10    7,000.00  MXN down 43.88%
F-101  fan      net cost     62.54%  50.00%   7,352.00    3,384.00  no shift up to 50.00%

Failing lots, with the most duty first
lot    product  closest method  content  needed      margin  duty lost  qualifies with
F-102  fan      net cost         37.65%  50.00%   -8,945.00   4,230.00  foreign prices down 20.31%, by build-down
P-202  pump     net cost         19.39%  50.00%  -21,258.00   1,860.00  foreign prices down 46.85%, by build-down
P-203  pump     build-down       43.10%  60.00%   -8,313.60   1,230.00  foreign prices down 29.70%, by build-down
