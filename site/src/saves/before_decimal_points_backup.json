{"returns":[{"contents":{"period":{"month":"2027-01"},"station":"","gauge":"","pasted":{"dam":"","river":"2027-01-01 10:50, 41.0,120.5\n2027-01-31 23:00, +90, 128","date_order":"day_first"},"unreadable":[{"side":"river","line_number":1,"text":"2027-01-01 10:50, 41.0,120.5","fault":"bad_change"}],"outside":[],"ledger":{"entries":[{"side":"river","at":30023940,"change":90000,"plant":"","flow_after":128000,"remark":"","repeat":0}],"confirmed":{"all":[]},"notes":[[{"side":"river","at":30023940,"change":90000,"plant":"","flow_after":128000,"remark":"","repeat":0},{"reason":"other_month","remark":""}]],"gauge_clock":{"fast_by":0}},"tuning":{"low_flow":40,"slow_travel":150,"high_flow":300,"fast_travel":70,"time_tolerance":15,"size_percent":15,"blur":45}},"signature":{"name":"Moira Teal","date":"2027-01-08"}}],"misread":[]}