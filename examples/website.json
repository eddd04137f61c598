{
  "tasks": [
    {"name": "design", "list_price": 2000},
    {"name": "content", "list_price": 1500, "needs": ["design"]},
    {"name": "payments", "list_price": 1500},
    {"name": "catalog", "list_price": 3000, "needs": ["design"]},
    {"name": "checkout", "list_price": 2000, "needs": ["catalog", "payments"]},
    {"name": "calendar", "list_price": 3500, "needs": ["design"]},
    {"name": "reservations", "list_price": 1500, "needs": ["calendar", "payments"]}
  ],
  "features": [
    {"name": "pages", "needs": ["content"]},
    {"name": "shop", "needs": ["checkout"]},
    {"name": "booking", "needs": ["reservations"]}
  ],
  "agreement": {
    "features": ["pages", "shop"],
    "price": 8000,
    "milestones": [
      {"name": "Deposit", "amount": 3000},
      {"name": "Beta", "amount": 2000},
      {"name": "Launch", "amount": 3000}
    ],
    "terms": {"cancellation_fee_percent": 10, "discount_covers": "swaps"}
  },
  "history": [
    {"payment": 3000},
    {"progress": {"design": 100, "payments": 100, "catalog": 50}}
  ]
}
