{
  "number": "", "customer": "Harbour Books", "date": "2026-03-02", "country": "GB", "currency": "GBP",
  "lines": [
    {"description": "Lamp", "unit_price": 12.00, "quantity": 1, "category": "standard", "includes_tax": false}
  ],
  "discounts": [],
  "credit_notes": [
    {"number": "C1", "date": "2026-03-09", "items": [{"line": 1, "quantity": 1}]}
  ]
}
