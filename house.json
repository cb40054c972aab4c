{
  "listen": "127.0.0.1:7400",
  "main": "127.0.0.1:7401",
  "branches": [
    {"valve": "laundry", "address": "127.0.0.1:7402", "sensors": ["washer", "tub"]},
    {"valve": "kitchen", "address": "127.0.0.1:7403", "sensors": ["sink"]}
  ]
}
