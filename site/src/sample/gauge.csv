Time, Change (m³/s), Flow after, Remark
2026-12-01 08:16, +41, 79
2026-12-01 13:27, +53, 132
2026-12-01 17:40, +18, 150, Showers
2026-12-01 23:36, -40, 110
2026-12-02 11:35, -54, 40
2026-12-04 08:52, +42, 80
2026-12-05 01:12, -41, 38
2026-12-09 18:21, +84, 124
2026-12-09 23:18, -55, 69
2026-12-09 23:46, -30, 39
2026-12-12 04:35, +43, 83, Dry night
2026-12-12 07:05, -43, 40
2026-12-15 03:20, +64, 118, Heavy rain
2026-12-15 10:51, +41, 171
2026-12-15 15:17, +45, 224
2026-12-16 03:39, +58, 290
2026-12-16 07:31, +116, 410
2026-12-17 09:06, -61, 335
2026-12-17 15:32, -47, 280
2026-12-18 11:34, -58, 182
2026-12-19 13:04, -18, 140
2026-12-21 09:50, -25, 104
2026-12-23 00:31, -41, 48
2026-12-27 09:50, +40, 78, Bank ice
2026-12-27 21:48, -40, 38, Bank ice
2026-12-29 05:15, ICE, ---
