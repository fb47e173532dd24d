{
  "number": "S3", "customer": "Harbour Books", "date": "2026-03-02", "country": "GB", "currency": "GBP",
  "lines": [
    {"description": "Desk lamp", "unit_price": 8.23, "quantity": 3, "category": "standard", "includes_tax": false},
    {"description": "Firewood", "unit_price": 3.7, "quantity": 2, "category": "reduced", "includes_tax": true},
    {"description": "Atlas", "unit_price": 13.62, "quantity": 1, "category": "zero", "includes_tax": false}
  ],
  "discounts": [
    {"name": "Trade", "off": {"percent": 12.5}, "excludes": []},
    {"name": "Voucher", "off": {"amount": 10.00}, "excludes": [3]}
  ],
  "credit_notes": [
    {"number": "C1", "date": "2026-03-09", "items": [{"line": 1, "quantity": 2}, {"line": 2, "quantity": 2}]}
  ]
}
