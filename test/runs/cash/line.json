{
  "number": "S8", "customer": "Seeblick Kiosk", "date": "2026-03-02", "country": "FR", "currency": "EUR", "cash_rounding": true,
  "lines": [
    {"description": "Clip", "category": "standard", "unit_price": 0.12},
    {"description": "Pin", "category": "standard", "unit_price": 0.12},
    {"description": "Tack", "category": "standard", "unit_price": 0.12}
  ],
  "tax_rounding": "line"
}
