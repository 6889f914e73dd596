{"boot_id":"first","ledger":{"claims":[{"name":"a","owner":{"pid":2,"start_time":1}}],"bookings":[{"name":"w","window":{"from":"2027-01-07T22:06:11.000Z","until":"2027-01-07T22:36:11.000Z"}},{"name":"c","window":{"from":"2027-01-07T22:06:11.000Z","until":"2027-01-07T22:36:11.000Z"},"owner":{"pid":2,"start_time":1}}],"schedules":[{"name":"a","recurrence":{"days":[true,true,true,true,true,true,true],"from":72311,"until":75911,"is_throughout":false},"progress":{"opened":{"date":"2027-01-07","window":{"from":"2027-01-07T20:05:11.000Z","until":"2027-01-07T21:05:11.000Z"}}},"next":{"date":"2027-01-08","window":{"from":"2027-01-08T20:05:11.000Z","until":"2027-01-08T21:05:11.000Z"}},"is_on_offer":false},{"name":"b","recurrence":{"days":[true,true,true,true,true,true,true],"from":72311,"until":75911,"is_throughout":false},"progress":{"opened":{"date":"2027-01-07","window":{"from":"2027-01-07T20:05:11.000Z","until":"2027-01-07T21:05:11.000Z"}}},"next":{"date":"2027-01-08","window":{"from":"2027-01-08T20:05:11.000Z","until":"2027-01-08T21:05:11.000Z"}},"is_on_offer":true}],"receipts":[{"held":{"name":"a","owner":{"pid":2,"start_time":1}},"key":"k"}]}}