{
  "number": "S1", "customer": "Seeblick Kiosk", "date": "2026-03-02", "country": "CH", "currency": "CHF", "cash_rounding": true,
  "lines": [{"description": "Lamp", "category": "standard", "unit_price": 10.00}]
}
