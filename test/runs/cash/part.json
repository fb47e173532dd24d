{
  "number": "S6", "customer": "Seeblick Kiosk", "date": "2026-03-02", "country": "CH", "currency": "CHF", "cash_rounding": true,
  "lines": [
    {"description": "Mug", "category": "standard", "unit_price": 5.00, "quantity": 2},
    {"description": "Tea", "category": "reduced", "unit_price": 10.00},
    {"description": "Stamps", "category": "exempt", "unit_price": 10.00}
  ],
  "discounts": [{"name": "Voucher", "off": {"amount": 1.00}}],
  "credit_notes": [{"number": "C1", "date": "2026-03-09", "items": [{"line": 1, "quantity": 1}]}]
}
