{"items":[
{"stamp":{"by":"m06649803118b80369cc51c94b65f32f1","at":"2027-01-09T00:18:29.587Z"},"reason":"Deeper","subject":{"approve":"06649803120c680d2463d32dda163b16"},"altered_sales":["06649803120880bd35c34abe079ca581"]},
{"stamp":{"by":"m06649803118b80369cc51c94b65f32f1","at":"2027-01-09T00:18:29.588Z"},"reason":"Too deep","subject":{"cancel":"06649803120c680d2463d32dda163b16"},"altered_sales":["06649803120c680d2463d32dda163b16","06649803120880bd35c34abe079ca581"]},
{"stamp":{"by":"m06649803118b80369cc51c94b65f32f1","at":"2027-01-09T00:18:29.588Z"},"reason":"A misprint","subject":{"set_prices":"coat"},"altered_sales":[],"regular_prices":{"before":[{"from":"2027-06-01","value":130.00}],"after":[{"from":"2027-07-01","value":110.00}]}},
{"stamp":{"by":"m06649803118b80369cc51c94b65f32f1","at":"2027-01-09T00:18:29.589Z"},"reason":"Shorter","subject":{"set_freezes":{"before":[{"from":"2027-01-01","through":"2027-04-30"}],"after":[{"from":"2027-01-01","through":"2027-03-31"}]}},"altered_sales":[]}],"next":null}
