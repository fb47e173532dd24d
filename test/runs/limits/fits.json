{
  "number": "T8", "customer": "Ash", "date": "2026-03-02", "country": "GB", "currency": "GBP",
  "lines": [
    {"description": "Lamp", "category": "standard", "unit_price": 10.00, "quantity": 1, "includes_tax": false},
    {"description": "Shade", "category": "standard", "unit_price": 5.00, "quantity": 1, "includes_tax": false}
  ],
  "discounts": [
    {"name": "Trade", "off": {"percent": 10}, "excludes": []},
    {"name": "Voucher", "off": {"amount": 9.00}, "excludes": [2]}
  ],
  "credit_notes": []
}
