{
  "number": "T4", "customer": "Ash", "date": "2026-03-02", "country": "GB", "currency": "GBP",
  "lines": [
    {"description": "Pen", "category": "standard", "unit_price": 10.00, "quantity": 1, "includes_tax": false},
    {"description": "Ink", "category": "standard", "unit_price": 10.00, "quantity": 1, "includes_tax": false},
    {"description": "Pad", "category": "standard", "unit_price": 10.00, "quantity": 1, "includes_tax": false}
  ],
  "discounts": [
    {"name": "First", "off": {"amount": 10.00}, "excludes": []},
    {"name": "Second", "off": {"amount": 10.00}, "excludes": []},
    {"name": "Third", "off": {"amount": 10.00}, "excludes": []},
    {"name": "Rest", "off": {"percent": 100}, "excludes": []}
  ],
  "credit_notes": []
}
