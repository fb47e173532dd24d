{
  "number": "INV-1042",
  "customer": "Harbour Books",
  "date": "2026-03-02",
  "country": "GB",
  "currency": "GBP",
  "lines": [
    { "description": "Desk lamp", "category": "standard", "quantity": 3, "unit_price": 19.99 },
    { "description": "Firewood", "category": "reduced", "quantity": 2, "unit_price": 7.35, "includes_tax": true },
    { "description": "Atlas", "category": "zero", "unit_price": 24.50 },
    { "description": "Stamps", "category": "exempt", "quantity": 10, "unit_price": 0.87 }
  ],
  "discounts": [
    { "name": "Trade", "off": { "percent": 12.5 }, "excludes": [4] },
    { "name": "Voucher", "off": { "amount": 10.00 } }
  ],
  "credit_notes": [
    { "number": "CN-7", "date": "2026-03-09", "items": [{ "line": 1, "quantity": 1 }] },
    { "number": "CN-8", "date": "2026-03-20", "items": [{ "line": 1, "quantity": 1 }, { "line": 2, "quantity": 1 }] }
  ]
}
