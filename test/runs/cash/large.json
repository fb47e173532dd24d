{
  "number": "S3", "customer": "Seeblick Kiosk", "date": "2026-03-02", "country": "CH", "currency": "CHF", "cash_rounding": true,
  "lines": [{"description": "Desk", "category": "standard", "unit_price": 999.98, "includes_tax": true}]
}
