{"returns":[{"contents":{"period":{"month":"2027-02"},"station":"","gauge":"","pasted":{"dam":"","river":"2027-02-01 00:20, +20, 68","date_order":"day_first"},"unreadable":[],"outside":[],"ledger":{"entries":[{"side":"river","at":30024020,"change":20000,"plant":"","flow_after":68000,"remark":"","repeat":0}],"confirmed":{"all":[]},"notes":[]},"tuning":{"low_flow":40,"slow_travel":150,"high_flow":300,"fast_travel":70,"time_tolerance":15,"size_percent":15,"blur":45}}},{"contents":{"period":{"month":"2027-01"},"station":"","gauge":"","pasted":{"dam":"2027-01-04 05:50, Unit 1, +42","river":"2027-01-04 08:16, +41, 79\n2027-01-09 14:00, +18, 56","date_order":"day_first"},"unreadable":[],"outside":[],"ledger":{"entries":[{"side":"dam","at":29984030,"change":42000,"plant":"Unit 1","remark":"","repeat":0},{"side":"river","at":29984176,"change":41000,"plant":"","flow_after":79000,"remark":"","repeat":0},{"side":"river","at":29991720,"change":18000,"plant":"","flow_after":56000,"remark":"","repeat":0}],"confirmed":{"all":[{"entries":[{"side":"dam","at":29984030,"change":42000,"plant":"Unit 1","remark":"","repeat":0},{"side":"river","at":29984176,"change":41000,"plant":"","flow_after":79000,"remark":"","repeat":0}],"remark":""}]},"notes":[[{"side":"river","at":29991720,"change":18000,"plant":"","flow_after":56000,"remark":"","repeat":0},{"reason":"rain","remark":"Showers"}]]},"tuning":{"low_flow":40,"slow_travel":150,"high_flow":300,"fast_travel":70,"time_tolerance":15,"size_percent":15,"blur":45}},"signature":{"name":"Moira Teal","date":"2027-03-01"}}],"misread":[]}