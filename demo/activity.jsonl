{"type":"purchase","member":"ann","id":"a1","date":"2024-03-02","amount":600}
{"type":"purchase","member":"ann","id":"a2","date":"2024-09-14","amount":450}
{"type":"purchase","member":"ann","id":"a3","date":"2025-12-20","amount":300}
{"type":"refund","member":"ann","purchase":"a3","date":"2026-01-08"}
{"type":"purchase","member":"ann","id":"a4","date":"2026-02-11","amount":89.50}
{"type":"trial","member":"bob","id":"summer","tier":"Platinum","starts":"2026-05-01","ends":"2026-07-31","target":{"spend":800,"visits":2}}
{"type":"purchase","member":"bob","id":"b1","date":"2026-05-09","amount":320}
{"type":"purchase","member":"cho","id":"c1","date":"2019-06-30","amount":2600}
{"type":"purchase","member":"cho","id":"c2","date":"2021-11-05","amount":2400}
