{
  "number": "R4", "customer": "Mill Lane Stores", "date": "2026-03-02", "country": "GB", "currency": "GBP", "tax_rounding": "rate",
  "lines": [
    {"description": "Lamp", "category": "standard", "unit_price": 10.00}
  ],
  "credit_notes": [
    {"number": "C1", "date": "2026-03-09", "items": [{"line": 1, "quantity": 1}]}
  ]
}
