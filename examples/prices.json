{
  "currency": "USD",
  "bytes_per_gb": 1073741824,
  "hours_per_month": 730,
  "classes": [
    {"name": "standard", "per_gb_month": 0.023,
     "per_1000_writes": 0.005, "per_1000_reads": 0.0004},
    {"name": "infrequent", "per_gb_month": 0.0125, "minimum_bytes": 131072, "minimum_days": 30,
     "per_gb_retrieved": 0.01,
     "per_1000_writes": 0.01, "per_1000_reads": 0.001, "per_1000_moves_in": 0.01},
    {"name": "archive", "per_gb_month": 0.004, "minimum_bytes": 131072, "minimum_days": 90,
     "per_gb_retrieved": 0.03,
     "per_1000_writes": 0.02, "per_1000_reads": 0.01, "per_1000_moves_in": 0.02}
  ],
  "transfer": [
    {"from_gb": 0, "per_gb": 0},
    {"from_gb": 100, "per_gb": 0.09},
    {"from_gb": 10240, "per_gb": 0.085}
  ]
}
