Lot         F-103
Made        1,000 of fan, on 2026-09-14
Verdict     qualifies by build-down
Amounts in  USD

part         supplier              cost  counts as
copper-wire  Cobre del Norte   3,458.00  regional
stator       Ningbo Motor      8,352.00  foreign: declared so
bearing      Lager Werke       2,916.00  foreign: no declaration
screw        Ohio Fasteners      200.00  regional
blade        Plasticos Juarez  3,354.00  regional
controller   Laredo Circuits   6,800.00  foreign: no declaration for this date

Foreign parts   18,068.00
Regional parts   7,012.00
Own costs        3,900.00
Sale value      46,000.00

method      content  needed     margin
build-down   60.72%  60.00%     332.00
net cost     37.65%  50.00%  -3,578.00

shift                 changes up to 50.00%
MXN up                none
MXN down              none
CNY up                fails at 3.98%
CNY down              none
EUR up                fails at 11.39%
EUR down              none
foreign prices up     fails at 1.84%
foreign prices down   none
regional prices up    none
regional prices down  none
sale price up         none
sale price down       fails at 1.81%
own costs up          none
own costs down        none
