{
  "number": "S11", "customer": "Seeblick Kiosk", "date": "2026-03-02", "country": "CH", "currency": "CHF", "cash_rounding": false,
  "lines": [{"description": "Lamp", "category": "standard", "unit_price": 10.00}]
}
