{
  "soup": {"type":"recipe","name":"soup","role":{"type":"dish","portions":8,"target_margin":75,"rounding":"ninety_five","menu_price":14.95},"lines":[{"id":"1","item":"stock","quantity":{"amount":{"top":5,"bottom":10}}}]},
  "stock": {"type":"recipe","name":"stock","role":{"type":"sauce","makes":{"amount":{"top":8,"bottom":1},"unit":"quart"},"conversions":{}},"lines":[{"id":"onions","item":"onions","quantity":{"amount":{"top":4,"bottom":1},"unit":"piece"}},{"id":"water","item":"water","quantity":{"amount":{"top":2,"bottom":1},"unit":"gallon"}}]},
  "onions": {"type":"ingredient","name":"onions","pack":"case","contents":{"amount":{"top":25,"bottom":1},"unit":"lb"},"price":19.50,"trim":12,"conversions":{"density":{"volume":{"amount":{"top":1,"bottom":1},"unit":"cup"},"weight":{"amount":{"top":160,"bottom":1},"unit":"g"}},"piece_weight":{"amount":{"top":250,"bottom":1},"unit":"g"}}},
  "water": {"type":"ingredient","name":"water","pack":"case","contents":{"amount":{"top":1,"bottom":1},"unit":"liter"},"trim":0,"conversions":{}}
}
