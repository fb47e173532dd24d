{
  "number": "R2", "customer": "Mill Lane Stores", "date": "2026-03-02", "country": "GB", "currency": "GBP",
  "lines": [
    {"description": "Clip", "category": "standard", "unit_price": 0.12},
    {"description": "Pin", "category": "standard", "unit_price": 0.12},
    {"description": "Tack", "category": "standard", "unit_price": 0.12}
  ]
}
