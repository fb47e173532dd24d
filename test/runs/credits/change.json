{
  "number": "T3", "customer": "Ash", "date": "2020-12-31", "country": "DE", "currency": "EUR",
  "lines": [
    {"description": "Lamp", "category": "standard", "unit_price": 100.00, "quantity": 2, "includes_tax": false},
    {"description": "Book", "category": "reduced", "unit_price": 10.50, "quantity": 1, "includes_tax": true}
  ],
  "discounts": [],
  "credit_notes": [
    {"number": "C1", "date": "2021-01-01", "items": [{"line": 1, "quantity": 1}]},
    {"number": "C2", "date": "2062-01-01", "items": [{"line": 2, "quantity": 1}, {"line": 1, "quantity": 1}]}
  ]
}
