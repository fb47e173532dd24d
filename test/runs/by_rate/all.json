{
  "number": "T6", "customer": "Ash", "date": "2026-03-02", "country": "GB", "currency": "GBP", "tax_rounding": "rate", "cash_rounding": true,
  "lines": [
    {"description": "Sample", "category": "standard", "unit_price": 0.00, "quantity": 1, "includes_tax": false},
    {"description": "Hook", "category": "standard", "unit_price": 0.14, "quantity": 3, "includes_tax": false},
    {"description": "Map", "category": "zero", "unit_price": 4.99, "quantity": 1, "includes_tax": true},
    {"description": "Stamp", "category": "exempt", "unit_price": 0.85, "quantity": 2, "includes_tax": false}
  ],
  "discounts": [
    {"name": "Trade", "off": {"percent": 15}, "excludes": [4, 1]}
  ],
  "credit_notes": [
    {"number": "C1", "date": "2026-03-05", "items": [{"line": 1, "quantity": 1}]},
    {"number": "C2", "date": "2026-03-06", "items": [{"line": 2, "quantity": 1}, {"line": 2, "quantity": 1}]},
    {"number": "C3", "date": "2026-03-07", "items": [{"line": 4, "quantity": 2}, {"line": 3, "quantity": 1}, {"line": 2, "quantity": 1}]}
  ]
}
