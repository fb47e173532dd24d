{
  "number": "A1", "customer": "Harbour Books", "date": "2026-03-02", "country": "GB", "currency": "GBP",
  "lines": [
    { "description": "Pen", "category": "standard", "unit_price": 10.00 },
    { "description": "Ink", "category": "standard", "unit_price": 10.00 },
    { "description": "Atlas", "category": "zero", "unit_price": 10.00 }
  ],
  "discounts": [{ "name": "Voucher", "off": { "amount": 5.00 } }]
}
