{"query": "reset", "good": [103], "times": 9}
{"query": "expenses", "good": [109], "must": true}
{"query": "password", "good": [103], "times": 3}
{"query": "reset password", "good": [102]}
{"query": "leave"}
