{
  "number": "T7", "customer": "Ash", "date": "2026-03-02", "country": "GB", "currency": "GBP",
  "lines": [
    {"description": "Ship", "category": "standard", "unit_price": 1000000000000.00, "quantity": 1, "includes_tax": false},
    {"description": "Flag", "category": "standard", "unit_price": 0.01, "quantity": 1, "includes_tax": false}
  ],
  "discounts": [],
  "credit_notes": []
}
