{"returns":[{"contents":{"period":{"month":"2027-01"},"station":"","gauge":"","pasted":{"dam":"2026-12-31 23:20, Unit 1, -42\n2027-01-04 05:50, Unit 1, +42","river":"2027-01-01 01:45, -41, 38\n2027-01-04 08:16, +41, 79","date_order":"day_first"},"unreadable":[],"outside":[{"side":"dam","line_number":1,"text":"2026-12-31 23:20, Unit 1, -42"}],"ledger":{"entries":[{"side":"dam","at":29979320,"change":-42000,"plant":"Unit 1","remark":"","repeat":0},{"side":"dam","at":29984030,"change":42000,"plant":"Unit 1","remark":"","repeat":0},{"side":"river","at":29979465,"change":-41000,"plant":"","flow_after":38000,"remark":"","repeat":0},{"side":"river","at":29984176,"change":41000,"plant":"","flow_after":79000,"remark":"","repeat":0}],"confirmed":{"all":[{"entries":[{"side":"dam","at":29979320,"change":-42000,"plant":"Unit 1","remark":"","repeat":0},{"side":"river","at":29979465,"change":-41000,"plant":"","flow_after":38000,"remark":"","repeat":0}],"remark":""},{"entries":[{"side":"dam","at":29984030,"change":42000,"plant":"Unit 1","remark":"","repeat":0},{"side":"river","at":29984176,"change":41000,"plant":"","flow_after":79000,"remark":"","repeat":0}],"remark":""}]},"notes":[]},"tuning":{"low_flow":40,"slow_travel":150,"high_flow":300,"fast_travel":70,"time_tolerance":15,"size_percent":15,"blur":45}},"signature":{"name":"Moira Teal","date":"2027-03-01"}},{"contents":{"period":{"month":"2026-12"},"station":"","gauge":"","pasted":{"dam":"2026-12-30 06:00, Unit 1, +42\n2026-12-31 23:20, Unit 1, -42","river":"2026-12-30 08:25, +41, 79\n2027-01-01 01:45, -41, 38","date_order":"day_first"},"unreadable":[],"outside":[{"side":"river","line_number":2,"text":"2027-01-01 01:45, -41, 38"}],"ledger":{"entries":[{"side":"dam","at":29976840,"change":42000,"plant":"Unit 1","remark":"","repeat":0},{"side":"dam","at":29979320,"change":-42000,"plant":"Unit 1","remark":"","repeat":0},{"side":"river","at":29976985,"change":41000,"plant":"","flow_after":79000,"remark":"","repeat":0}],"confirmed":{"all":[{"entries":[{"side":"dam","at":29976840,"change":42000,"plant":"Unit 1","remark":"","repeat":0},{"side":"river","at":29976985,"change":41000,"plant":"","flow_after":79000,"remark":"","repeat":0}],"remark":""}]},"notes":[[{"side":"dam","at":29979320,"change":-42000,"plant":"Unit 1","remark":"","repeat":0},{"reason":"other_month","remark":""}]]},"tuning":{"low_flow":40,"slow_travel":150,"high_flow":300,"fast_travel":70,"time_tolerance":15,"size_percent":15,"blur":45}},"signature":{"name":"Moira Teal","date":"2027-03-01"}}],"misread":[]}
