{
  "number": "R5", "customer": "Mill Lane Stores", "date": "2026-03-02", "country": "GB", "currency": "GBP", "tax_rounding": "rate",
  "lines": [
    {"description": "Rope", "category": "standard", "unit_price": 1.01},
    {"description": "Mug", "category": "standard", "unit_price": 1.04, "includes_tax": true},
    {"description": "Hook", "category": "standard", "unit_price": 1.02},
    {"description": "Stamps", "category": "exempt", "unit_price": 0.87, "quantity": 2},
    {"description": "Jug", "category": "standard", "unit_price": 2.06, "includes_tax": true},
    {"description": "Logs", "category": "reduced", "unit_price": 3.28},
    {"description": "Latch", "category": "standard", "unit_price": 1.01}
  ]
}
