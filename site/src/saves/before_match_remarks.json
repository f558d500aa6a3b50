{"contents":{"station":"Kettle Ghyll (sample)","gauge":"Harrow Bridge","pasted":{"dam":"Time, Plant, Change (m³/s), Remark\n2026-12-01 05:50, Unit 1, +42, Morning peak\n2026-12-01 11:00, Gate 1, +20, Drawdown\n2026-12-01 11:15, Gate 2, +20\n2026-12-01 11:35, Gate 1, +15\n2026-12-01 21:30, Unit 1, -42\n2026-12-02 09:10, Gate 1, -35\n2026-12-02 09:20, Gate 2, -20\n2026-12-04 06:30, Unit 1, +42\n2026-12-04 06:30, Unit 1, +42\n2026-12-04 22:45, Unit 1, -42\n2026-12-08 10:00, Gate 3, +12, Monthly test\n2026-12-08 10:06, Gate 3, -12\n2026-12-09 16:00, Unit 1, +42, Evening peak\n2026-12-09 16:10, Unit 2, +44\n2026-12-09 21:12, Both units, -86, Grid trip\n2026-12-15 09:00, Unit 1, +42\n2026-12-15 13:30, Unit 2, +44\n2026-12-16 02:15, Gate 1, +60, Flood orders\n2026-12-16 06:00, Gate 2, +30\n2026-12-16 06:12, Gate 3, +30\n2026-12-16 06:25, Gate 2, +30\n2026-12-16 06:40, Gate 3, +30\n2026-12-17 08:00, Gate 2, -60\n2026-12-17 14:20, Gate 3, -60, Still raining\n2026-12-18 10:00, Gate 1, -60\n2026-12-19 11:00, Unit 2, -44, Screen blocked\n2026-12-19 11:05, Gate 1, +25\n2026-12-21 10:15, Gate 1, -25, Written up later\n2026-12-22 2Z:10, Unit 1, -42\n2026-12-27 07:00, Unit 1, +42\n2026-12-27 19:00, Unit 1, -42\n2026-12-31 23:20, Unit 1, +42\n2026-12-08 14:00, Fish pass, +1.5, From day book\n","river":"Time, Change (m³/s), Flow after, Remark\n2026-12-01 08:16, +41, 79\n2026-12-01 13:27, +53, 132\n2026-12-01 17:40, +18, 150, Showers\n2026-12-01 23:36, -40, 110\n2026-12-02 11:35, -54, 40\n2026-12-04 08:52, +42, 80\n2026-12-05 01:12, -41, 38\n2026-12-09 18:21, +84, 124\n2026-12-09 23:18, -55, 69\n2026-12-09 23:46, -30, 39\n2026-12-12 04:35, +43, 83, Dry night\n2026-12-12 07:05, -43, 40\n2026-12-15 03:20, +64, 118, Heavy rain\n2026-12-15 10:51, +41, 171\n2026-12-15 15:17, +45, 224\n2026-12-16 03:39, +58, 290\n2026-12-16 07:31, +116, 410\n2026-12-17 09:06, -61, 335\n2026-12-17 15:32, -47, 280\n2026-12-18 11:34, -58, 182\n2026-12-19 13:04, -18, 140\n2026-12-21 09:50, -25, 104\n2026-12-23 00:31, -41, 48\n2026-12-27 09:50, +40, 78, Bank ice\n2026-12-27 21:48, -40, 38, Bank ice\n2026-12-29 05:15, ICE, ---\n","date_order":"day_first"},"unreadable":[{"side":"dam","line_number":30,"text":"2026-12-22 2Z:10, Unit 1, -42","fault":"bad_time"},{"side":"river","line_number":27,"text":"2026-12-29 05:15, ICE, ---","fault":"bad_change"}],"ledger":{"entries":[{"side":"dam","at":29935070,"change":42000,"plant":"Unit 1","remark":"Morning peak","repeat":0},{"side":"dam","at":29935380,"change":20000,"plant":"Gate 1","remark":"Drawdown","repeat":0},{"side":"dam","at":29935395,"change":20000,"plant":"Gate 2","remark":"","repeat":0},{"side":"dam","at":29935415,"change":15000,"plant":"Gate 1","remark":"","repeat":0},{"side":"dam","at":29936010,"change":-42000,"plant":"Unit 1","remark":"","repeat":0},{"side":"dam","at":29936710,"change":-35000,"plant":"Gate 1","remark":"","repeat":0},{"side":"dam","at":29936720,"change":-20000,"plant":"Gate 2","remark":"","repeat":0},{"side":"dam","at":29939430,"change":42000,"plant":"Unit 1","remark":"","repeat":0},{"side":"dam","at":29939430,"change":42000,"plant":"Unit 1","remark":"","repeat":1},{"side":"dam","at":29940405,"change":-42000,"plant":"Unit 1","remark":"","repeat":0},{"side":"dam","at":29945400,"change":12000,"plant":"Gate 3","remark":"Monthly test","repeat":0},{"side":"dam","at":29945406,"change":-12000,"plant":"Gate 3","remark":"","repeat":0},{"side":"dam","at":29947200,"change":42000,"plant":"Unit 1","remark":"Evening peak","repeat":0},{"side":"dam","at":29947210,"change":44000,"plant":"Unit 2","remark":"","repeat":0},{"side":"dam","at":29947512,"change":-86000,"plant":"Both units","remark":"Grid trip","repeat":0},{"side":"dam","at":29955420,"change":42000,"plant":"Unit 1","remark":"","repeat":0},{"side":"dam","at":29955690,"change":44000,"plant":"Unit 2","remark":"","repeat":0},{"side":"dam","at":29956455,"change":60000,"plant":"Gate 1","remark":"Flood orders","repeat":0},{"side":"dam","at":29956680,"change":30000,"plant":"Gate 2","remark":"","repeat":0},{"side":"dam","at":29956692,"change":30000,"plant":"Gate 3","remark":"","repeat":0},{"side":"dam","at":29956705,"change":30000,"plant":"Gate 2","remark":"","repeat":0},{"side":"dam","at":29956720,"change":30000,"plant":"Gate 3","remark":"","repeat":0},{"side":"dam","at":29958240,"change":-60000,"plant":"Gate 2","remark":"","repeat":0},{"side":"dam","at":29958620,"change":-60000,"plant":"Gate 3","remark":"Still raining","repeat":0},{"side":"dam","at":29959800,"change":-60000,"plant":"Gate 1","remark":"","repeat":0},{"side":"dam","at":29961300,"change":-44000,"plant":"Unit 2","remark":"Screen blocked","repeat":0},{"side":"dam","at":29961305,"change":25000,"plant":"Gate 1","remark":"","repeat":0},{"side":"dam","at":29964135,"change":-25000,"plant":"Gate 1","remark":"Written up later","repeat":0},{"side":"dam","at":29972580,"change":42000,"plant":"Unit 1","remark":"","repeat":0},{"side":"dam","at":29973300,"change":-42000,"plant":"Unit 1","remark":"","repeat":0},{"side":"dam","at":29979320,"change":42000,"plant":"Unit 1","remark":"","repeat":0},{"side":"dam","at":29945640,"change":1500,"plant":"Fish pass","remark":"From day book","repeat":0},{"side":"river","at":29935216,"change":41000,"plant":"","flow_after":79000,"remark":"","repeat":0},{"side":"river","at":29935527,"change":53000,"plant":"","flow_after":132000,"remark":"","repeat":0},{"side":"river","at":29935780,"change":18000,"plant":"","flow_after":150000,"remark":"Showers","repeat":0},{"side":"river","at":29936136,"change":-40000,"plant":"","flow_after":110000,"remark":"","repeat":0},{"side":"river","at":29936855,"change":-54000,"plant":"","flow_after":40000,"remark":"","repeat":0},{"side":"river","at":29939572,"change":42000,"plant":"","flow_after":80000,"remark":"","repeat":0},{"side":"river","at":29940552,"change":-41000,"plant":"","flow_after":38000,"remark":"","repeat":0},{"side":"river","at":29947341,"change":84000,"plant":"","flow_after":124000,"remark":"","repeat":0},{"side":"river","at":29947638,"change":-55000,"plant":"","flow_after":69000,"remark":"","repeat":0},{"side":"river","at":29947666,"change":-30000,"plant":"","flow_after":39000,"remark":"","repeat":0},{"side":"river","at":29950835,"change":43000,"plant":"","flow_after":83000,"remark":"Dry night","repeat":0},{"side":"river","at":29950985,"change":-43000,"plant":"","flow_after":40000,"remark":"","repeat":0},{"side":"river","at":29955080,"change":64000,"plant":"","flow_after":118000,"remark":"Heavy rain","repeat":0},{"side":"river","at":29955531,"change":41000,"plant":"","flow_after":171000,"remark":"","repeat":0},{"side":"river","at":29955797,"change":45000,"plant":"","flow_after":224000,"remark":"","repeat":0},{"side":"river","at":29956539,"change":58000,"plant":"","flow_after":290000,"remark":"","repeat":0},{"side":"river","at":29956771,"change":116000,"plant":"","flow_after":410000,"remark":"","repeat":0},{"side":"river","at":29958306,"change":-61000,"plant":"","flow_after":335000,"remark":"","repeat":0},{"side":"river","at":29958692,"change":-47000,"plant":"","flow_after":280000,"remark":"","repeat":0},{"side":"river","at":29959894,"change":-58000,"plant":"","flow_after":182000,"remark":"","repeat":0},{"side":"river","at":29961424,"change":-18000,"plant":"","flow_after":140000,"remark":"","repeat":0},{"side":"river","at":29964110,"change":-25000,"plant":"","flow_after":104000,"remark":"","repeat":0},{"side":"river","at":29966431,"change":-41000,"plant":"","flow_after":48000,"remark":"","repeat":0},{"side":"river","at":29972750,"change":40000,"plant":"","flow_after":78000,"remark":"Bank ice","repeat":0},{"side":"river","at":29973468,"change":-40000,"plant":"","flow_after":38000,"remark":"Bank ice","repeat":0}],"confirmed":{"all":[{"entries":[{"side":"dam","at":29958620,"change":-60000,"plant":"Gate 3","remark":"Still raining","repeat":0},{"side":"river","at":29958692,"change":-47000,"plant":"","flow_after":280000,"remark":"","repeat":0}]},{"entries":[{"side":"dam","at":29935070,"change":42000,"plant":"Unit 1","remark":"Morning peak","repeat":0},{"side":"river","at":29935216,"change":41000,"plant":"","flow_after":79000,"remark":"","repeat":0}]}]},"notes":[[{"side":"river","at":29935780,"change":18000,"plant":"","flow_after":150000,"remark":"Showers","repeat":0},{"reason":"rain","remark":""}],[{"side":"river","at":29950835,"change":43000,"plant":"","flow_after":83000,"remark":"Dry night","repeat":0},{"reason":"unlogged","remark":"Asked the night shift"}]]},"tuning":{"low_flow":40,"slow_travel":150,"high_flow":300,"fast_travel":70,"time_tolerance":15,"size_percent":15,"blur":45}},"signature":{"name":"Moira Teal","date":"2027-03-01"}}
