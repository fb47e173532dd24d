{
  "number": "S2c", "customer": "Seeblick Kiosk", "date": "2026-03-02", "country": "CH", "currency": "CHF", "cash_rounding": true,
  "lines": [{"description": "Book", "category": "reduced", "unit_price": 10.84, "includes_tax": true}]
}
