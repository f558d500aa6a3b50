Time, Plant, Change (m³/s), Remark
2026-12-01 05:50, Unit 1, +42, Morning peak
2026-12-01 11:00, Gate 1, +20, Drawdown
2026-12-01 11:15, Gate 2, +20
2026-12-01 11:35, Gate 1, +15
2026-12-01 21:30, Unit 1, -42
2026-12-02 09:10, Gate 1, -35
2026-12-02 09:20, Gate 2, -20
2026-12-04 06:30, Unit 1, +42
2026-12-04 06:30, Unit 1, +42
2026-12-04 22:45, Unit 1, -42
2026-12-08 10:00, Gate 3, +12, Monthly test
2026-12-08 10:06, Gate 3, -12
2026-12-09 16:00, Unit 1, +42, Evening peak
2026-12-09 16:10, Unit 2, +44
2026-12-09 21:12, Both units, -86, Grid trip
2026-12-15 09:00, Unit 1, +42
2026-12-15 13:30, Unit 2, +44
2026-12-16 02:15, Gate 1, +60, Flood orders
2026-12-16 06:00, Gate 2, +30
2026-12-16 06:12, Gate 3, +30
2026-12-16 06:25, Gate 2, +30
2026-12-16 06:40, Gate 3, +30
2026-12-17 08:00, Gate 2, -60
2026-12-17 14:20, Gate 3, -60, Still raining
2026-12-18 10:00, Gate 1, -60
2026-12-19 11:00, Unit 2, -44, Screen blocked
2026-12-19 11:05, Gate 1, +25
2026-12-21 10:15, Gate 1, -25, Written up later
2026-12-22 2Z:10, Unit 1, -42
2026-12-27 07:00, Unit 1, +42
2026-12-27 19:00, Unit 1, -42
2026-12-31 23:20, Unit 1, +42
2026-12-08 14:00, Fish pass, +1.5, From day book
