{
  "number": "R8", "customer": "Mill Lane Stores", "date": "2026-03-02", "country": "CH", "currency": "CHF", "tax_rounding": "rate",
  "lines": [
    {"description": "Pencil", "category": "standard", "unit_price": 0.55, "quantity": 4},
    {"description": "Eraser", "category": "standard", "unit_price": 0.80}
  ],
  "credit_notes": [
    {"number": "C1", "date": "2026-03-02", "items": [{"line": 1, "quantity": 1}, {"line": 1, "quantity": 1}, {"line": 1, "quantity": 1}]},
    {"number": "C2", "date": "2026-03-03", "items": [{"line": 2, "quantity": 1}, {"line": 1, "quantity": 1}]}
  ]
}
