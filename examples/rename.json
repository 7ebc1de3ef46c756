{
  "author": "ann",
  "files": [
    {"path": "core/money.go", "lines": 120},
    {"path": "core/money_test.go", "lines": 90, "depends_on": ["core/money.go"]},
    {"path": "billing/invoice.go", "lines": 260, "depends_on": ["core/money.go", "billing/tax.go"]},
    {"path": "billing/tax.go", "lines": 190, "depends_on": ["billing/invoice.go"]},
    {"path": "web/cart.ts", "lines": 200, "depends_on": ["core/money.go"]},
    {"path": "web/checkout.ts", "lines": 220, "depends_on": ["core/money.go"]},
    {"path": "web/receipt.ts", "lines": 210, "depends_on": ["core/money.go"]},
    {"path": "README.md", "lines": 10, "author": "bo"}
  ],
  "rules": [
    {"folder": ".", "owners": ["ann", "bo"]},
    {"folder": "billing", "owners": ["cy"], "inherit": true},
    {"folder": "web", "owners": ["dee"]}
  ],
  "reviewers": [
    {"name": "ann", "capacity": 300},
    {"name": "bo", "capacity": 300},
    {"name": "cy", "capacity": 500},
    {"name": "dee", "capacity": 250}
  ]
}
