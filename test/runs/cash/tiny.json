{
  "number": "S4", "customer": "Seeblick Kiosk", "date": "2026-03-02", "country": "CH", "currency": "CHF", "cash_rounding": true,
  "lines": [{"description": "Pin", "category": "standard", "unit_price": 0.02}]
}
