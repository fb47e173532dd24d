{
  "number": "R7", "customer": "Mill Lane Stores", "date": "2026-03-02", "country": "FR", "currency": "EUR",
  "lines": [
    {"description": "Coffee", "category": "intermediate", "unit_price": 2.35, "quantity": 3, "includes_tax": true},
    {"description": "Cake", "category": "intermediate", "unit_price": 4.15, "quantity": 2, "includes_tax": true},
    {"description": "Tea", "category": "intermediate", "unit_price": 2.05, "includes_tax": true},
    {"description": "Beans", "category": "reduced", "unit_price": 8.90}
  ],
  "discounts": [
    {"name": "Loyalty", "off": {"percent": 10}, "excludes": [4]}
  ],
  "credit_notes": [
    {"number": "C1", "date": "2026-03-09", "items": [{"line": 1, "quantity": 1}, {"line": 4, "quantity": 1}]},
    {"number": "C2", "date": "2026-03-16", "items": [{"line": 1, "quantity": 2}, {"line": 2, "quantity": 2}, {"line": 3, "quantity": 1}]}
  ]
}
