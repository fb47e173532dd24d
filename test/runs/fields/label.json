{
  "number": "Y3", "customer": "Harbour Books", "date": "2026-03-02", "country": "GB", "currency": "Yen",
  "lines": [
    {"description": "Fan", "unit_price": 101, "quantity": 1, "category": "standard", "includes_tax": false}
  ],
  "discounts": [],
  "credit_notes": []
}
