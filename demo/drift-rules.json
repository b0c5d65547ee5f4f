{
  "renewal_gap_days": 30,
  "recent_days": 184,
  "continuity": {"min_days": 365},
  "fixed_hours": {"min_logged_days": 5, "tolerance_minutes": 30, "min_percent": 80},
  "financial_dependence": {"min_percent": 75},
  "tests": [
    {
      "kind": "all",
      "name": "Control",
      "conditions": ["supervision", "fixed_hours", "personal_service"]
    },
    {
      "kind": "weighted",
      "name": "Overall picture",
      "weights": {
        "continuity": 2,
        "fixed_hours": 2,
        "financial_dependence": 3,
        "supervision": 3,
        "company_equipment": 1,
        "personal_service": 1
      },
      "borderline_at": 6,
      "employee_at": 9
    }
  ]
}
