{
  "from": "notices@shop.example",
  "from_name": "The Corner Shop",
  "deadline": "2099-01-02T17:00:00Z",
  "server": "127.0.0.1:2525"
}
