{
  "number": "R1", "customer": "Harbour Books", "date": "2026-03-02", "country": "GB", "currency": "GBP",
  "lines": [
    {"description": "Washer", "unit_price": 0.12, "quantity": 2, "category": "standard", "includes_tax": false},
    {"description": "Nut", "unit_price": 0.12, "quantity": 1, "category": "standard", "includes_tax": false}
  ],
  "discounts": [],
  "credit_notes": [
    {"number": "C1", "date": "2026-03-09", "items": [{"line": 2, "quantity": 1}]},
    {"number": "C2", "date": "2026-03-09", "items": [{"line": 1, "quantity": 1}]},
    {"number": "C3", "date": "2026-03-09", "items": [{"line": 1, "quantity": 1}]}
  ],
  "tax_rounding": "rate"
}
