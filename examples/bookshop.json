{
  "number": "INV-1042",
  "customer": "Harbour Books",
  "date": "2026-03-02",
  "country": "GB",
  "currency": "GBP",
  "lines": [
    { "description": "Desk lamp", "category": "standard", "quantity": 3, "unit_price": 19.99 },
    { "description": "Firewood", "category": "reduced", "quantity": 2, "unit_price": 7.35, "includes_tax": true },
    { "description": "Atlas", "category": "zero", "unit_price": 24.50 },
    { "description": "Stamps", "category": "exempt", "quantity": 10, "unit_price": 0.87 }
  ],
  "discounts": [
    { "name": "Trade", "off": { "percent": 12.5 }, "excludes": [4] },
    { "name": "Voucher", "off": { "amount": 10.00 } }
  ]
}
