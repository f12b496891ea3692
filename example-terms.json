{
  "months": 36,
  "hot_per_gb_month": 0.02,
  "cold_per_gb_month": 0.001,
  "store_per_bundle": 5,
  "recall_per_bundle": 20,
  "recall_per_gb": 0.05,
  "recall_odds": [{"idle_days": 365, "odds": 0.5}, {"idle_days": 1095, "odds": 0.1}]
}
