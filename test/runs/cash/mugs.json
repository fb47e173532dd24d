{
  "number": "T2", "customer": "Ash", "date": "2026-03-02", "country": "DE", "currency": "EUR", "cash_rounding": true,
  "lines": [
    {"description": "Mug", "category": "standard", "unit_price": 9.10, "quantity": 3, "includes_tax": false}
  ],
  "discounts": [],
  "credit_notes": [
    {"number": "C1", "date": "2026-03-05", "items": [{"line": 1, "quantity": 1}]},
    {"number": "C2", "date": "2026-03-06", "items": [{"line": 1, "quantity": 1}]},
    {"number": "C3", "date": "2026-03-07", "items": [{"line": 1, "quantity": 1}]}
  ]
}
