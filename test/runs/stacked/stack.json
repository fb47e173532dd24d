{
  "number": "S1", "customer": "Harbour Books", "date": "2026-03-02", "country": "GB", "currency": "GBP",
  "lines": [
    {"description": "Notebook", "unit_price": 4.70, "quantity": 1, "category": "standard", "includes_tax": false}
  ],
  "discounts": [
    {"name": "Trade", "off": {"percent": 5}, "excludes": []},
    {"name": "Sale", "off": {"percent": 25}, "excludes": []}
  ],
  "credit_notes": []
}
