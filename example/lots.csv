lot,product,date,units,sale_value,sale_currency,own_cost,own_currency
F-101,fan,2026-03-02,2000,72000.00,USD,150000.00,MXN
F-102,fan,2026-08-10,2500,90000.00,USD,187500.00,MXN
F-103,fan,2026-09-14,1000,46000.00,USD,75000.00,MXN
P-201,pump,2026-04-20,800,52800.00,USD,96000.00,MXN
P-202,pump,2026-10-05,1200,74400.00,USD,96000.00,MXN
H-301,harness,2026-05-11,10000,140000.00,USD,400000.00,MXN
P-203,pump,2026-11-16,600,49200.00,USD,48000.00,MXN
