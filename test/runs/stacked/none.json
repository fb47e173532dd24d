{
  "number": "T5", "customer": "Ash", "date": "2026-03-02", "country": "GB", "currency": "GBP",
  "lines": [
    {"description": "Pin", "category": "standard", "unit_price": 0.01, "quantity": 1, "includes_tax": false},
    {"description": "Clip", "category": "standard", "unit_price": 0.01, "quantity": 1, "includes_tax": false},
    {"description": "Tack", "category": "standard", "unit_price": 0.01, "quantity": 1, "includes_tax": false}
  ],
  "discounts": [
    {"name": "First", "off": {"amount": 0.02}, "excludes": []},
    {"name": "Second", "off": {"amount": 0.01}, "excludes": []}
  ],
  "credit_notes": []
}
