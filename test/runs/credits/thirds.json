{
  "number": "T1", "customer": "Ash", "date": "2026-03-02", "country": "GB", "currency": "GBP",
  "lines": [
    {"description": "Bowl", "category": "standard", "unit_price": 10.00, "quantity": 3, "includes_tax": false}
  ],
  "discounts": [
    {"name": "Voucher", "off": {"amount": 10.00}, "excludes": []}
  ],
  "credit_notes": [
    {"number": "C1", "date": "2026-03-05", "items": [{"line": 1, "quantity": 1}]},
    {"number": "C2", "date": "2026-03-06", "items": [{"line": 1, "quantity": 1}]},
    {"number": "C3", "date": "2026-03-07", "items": [{"line": 1, "quantity": 1}]}
  ]
}
