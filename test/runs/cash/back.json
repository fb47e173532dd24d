{
  "number": "S5", "customer": "Seeblick Kiosk", "date": "2026-03-02", "country": "CH", "currency": "CHF", "cash_rounding": true,
  "lines": [{"description": "Lamp", "category": "standard", "unit_price": 10.00, "quantity": 3}],
  "credit_notes": [{"number": "C1", "date": "2026-03-09", "items": [{"line": 1, "quantity": 3}]}]
}
