part,supplier,origin,from,until
copper-wire,Cobre del Norte,regional,2026-01-01,2026-12-31
stator,Ningbo Motor,foreign,2026-01-01,2026-12-31
connector,Shenzhen Link,foreign,2026-01-01,2026-12-31
screw,Ohio Fasteners,regional,2026-01-01,2026-12-31
blade,Plasticos Juarez,regional,2026-01-01,2026-12-31
controller,Laredo Circuits,regional,2026-01-01,2026-06-30
housing,Fundicion Saltillo,regional,2026-01-01,2026-06-30
sleeve,Plasticos Juarez,regional,2026-01-01,2026-12-31
