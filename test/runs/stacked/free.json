{
  "number": "S2", "customer": "Harbour Books", "date": "2026-03-02", "country": "GB", "currency": "GBP",
  "lines": [
    {"description": "Pin", "unit_price": 0.01, "quantity": 1, "category": "standard", "includes_tax": false},
    {"description": "Clip", "unit_price": 0.01, "quantity": 1, "category": "standard", "includes_tax": false},
    {"description": "Tack", "unit_price": 0.01, "quantity": 1, "category": "standard", "includes_tax": false}
  ],
  "discounts": [
    {"name": "Voucher", "off": {"amount": 0.02}, "excludes": []},
    {"name": "Gift", "off": {"percent": 100}, "excludes": []}
  ],
  "credit_notes": []
}
