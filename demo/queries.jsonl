{"query": "reset password", "good": [103, 105]}
{"query": "parental leave", "good": [107]}
{"query": "expenses", "good": [109]}
{"query": "vpn", "good": [101]}
