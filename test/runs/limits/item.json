{
  "number": "T8", "customer": "Ash", "date": "2026-03-02", "country": "GB", "currency": "GBP",
  "lines": [
    {"description": "Lamp", "category": "standard", "unit_price": 10.00, "quantity": 1, "includes_tax": false},
    {"description": "Shade", "category": "standard", "unit_price": 5.00, "quantity": 1, "includes_tax": false}
  ],
  "discounts": [],
  "credit_notes": [
    {"number": "C1", "date": "2026-03-05", "items": [{"line": 3, "quantity": 1}]}
  ]
}
