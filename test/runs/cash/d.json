{
  "number": "S2d", "customer": "Seeblick Kiosk", "date": "2026-03-02", "country": "CH", "currency": "CHF", "cash_rounding": true,
  "lines": [{"description": "Book", "category": "reduced", "unit_price": 10.85, "includes_tax": true}]
}
