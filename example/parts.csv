part,supplier,price,currency
copper-wire,Cobre del Norte,190,MXN
stator,Ningbo Motor,58,CNY
bearing,Lager Werke,1.35,EUR
screw,Ohio Fasteners,0.0125,USD
blade,Plasticos Juarez,21.50,MXN
controller,Laredo Circuits,6.80,USD
housing,Fundicion Saltillo,260,MXN
seal,Ohio Fasteners,0.95,USD
connector,Shenzhen Link,2.10,CNY
sleeve,Plasticos Juarez,9,MXN
