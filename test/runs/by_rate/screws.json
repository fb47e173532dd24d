{
  "number": "R6", "customer": "Mill Lane Stores", "date": "2026-03-02", "country": "DE", "currency": "EUR", "tax_rounding": "rate",
  "lines": [
    {"description": "Screw", "category": "standard", "unit_price": 0.50},
    {"description": "Nut", "category": "standard", "unit_price": 0.50},
    {"description": "Bolt", "category": "standard", "unit_price": 0.50},
    {"description": "Washer", "category": "standard", "unit_price": 0.50}
  ],
  "credit_notes": [
    {"number": "C1", "date": "2026-03-09", "items": [{"line": 4, "quantity": 1}]},
    {"number": "C2", "date": "2026-03-10", "items": [{"line": 3, "quantity": 1}, {"line": 1, "quantity": 1}]},
    {"number": "C3", "date": "2026-03-11", "items": [{"line": 2, "quantity": 1}]}
  ]
}
