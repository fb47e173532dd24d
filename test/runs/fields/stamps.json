{
  "number": "E1", "customer": "Harbour Books", "date": "2026-03-02", "country": "GB", "currency": "GBP",
  "lines": [
    {"description": "Stamps", "unit_price": 0.87, "quantity": 10, "category": "exempt", "includes_tax": true},
    {"description": "Card", "unit_price": 2.40, "quantity": 1, "category": "standard", "includes_tax": true}
  ],
  "discounts": [],
  "credit_notes": []
}
