currency,from,rate
MXN,2026-01-01,0.0550
MXN,2026-07-01,0.0520
CNY,2026-01-01,0.1390
CNY,2026-07-01,0.1440
EUR,2026-01-01,1.0800
