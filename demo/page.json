{"calls": [
  {"name": "town", "method": "town", "args": "Ashby"},
  {"name": "districts", "method": "districts", "args": {"$from": "town/code"}},
  {"name": "totals", "method": "totals", "each": "districts/*",
   "args": {"$from": "districts/*/id"}, "keep": true},
  {"name": "winner", "method": "winner", "args": {"$from": "totals"},
   "reuse": true, "keep": true},
  {"name": "leader", "method": "winner", "args": {"$from": "totals", "skip": true},
   "reuse": true, "keep": true}
]}
