{
  "author": "ann",
  "files": [
    {"path": "api/money.go", "lines": 120},
    {"path": "api/money_test.go", "lines": 90, "depends_on": ["api/money.go"]},
    {"path": "web/cart.ts", "lines": 200, "depends_on": ["api/money.go"]},
    {"path": "web/checkout.ts", "lines": 220, "depends_on": ["api/money.go"]}
  ],
  "rules": [
    {"folder": "api", "owners": ["ann", "bo"]},
    {"folder": "web", "owners": ["dee"]}
  ],
  "reviewers": [
    {"name": "ann", "capacity": 300},
    {"name": "bo", "capacity": 300},
    {"name": "dee", "capacity": 250}
  ]
}
