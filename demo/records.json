{
  "as_of": "2026-12-31",
  "freelancers": [
    {
      "id": "F1",
      "name": "Nguyễn Văn An",
      "contracts": [
        {"id": "AN-1", "from": "2025-09-01", "to": "2026-02-28",
         "terms": {"supervision": false, "personal_service": false}},
        {"id": "AN-2", "from": "2026-04-01",
         "terms": {"supervision": false, "fixed_hours": false}}
      ],
      "invoices": [
        {"from": "2025-09-01", "to": "2026-02-28", "dong": 180000000},
        {"from": "2026-04-01", "to": "2026-12-31", "dong": 288000000}
      ],
      "other_income": [{"from": "2025-10-01", "to": "2025-10-31", "dong": 12000000}],
      "work_logs": [
        {"date": "2026-03-16", "start": "09:00", "end": "18:00"},
        {"date": "2026-03-17", "start": "08:50", "end": "18:10"},
        {"date": "2026-04-01", "start": "09:05", "end": "17:55"},
        {"date": "2026-04-02", "start": "09:00", "end": "21:30"},
        {"date": "2026-04-03", "start": "09:10", "end": "18:00"}
      ],
      "answers": [
        {"by": "Project lead", "about": "2026-12-01",
         "supervision": false, "company_equipment": false},
        {"by": "An", "about": "2026-12-01", "supervision": true, "personal_service": true}
      ]
    },
    {
      "id": "F2",
      "name": "Trần Thị Bình",
      "contracts": [
        {"id": "BINH-1", "from": "2026-01-05", "to": "2026-02-27",
         "terms": {"fixed_hours": true}},
        {"id": "BINH-2", "from": "2026-10-01", "to": "2027-03-31",
         "terms": {"supervision": false, "company_equipment": true}}
      ],
      "invoices": [{"from": "2026-01-05", "to": "2026-02-27", "dong": 40000000}],
      "other_income": [{"from": "2026-01-01", "to": "2026-12-31", "dong": 365000000}],
      "work_logs": [
        {"date": "2026-01-06", "start": "07:00", "end": "11:00"},
        {"date": "2026-01-10", "start": "14:00", "end": "19:30"},
        {"date": "2026-01-21", "start": "20:00", "end": "01:00"},
        {"date": "2026-02-03", "start": "09:30", "end": "12:00"},
        {"date": "2026-02-24", "start": "13:00", "end": "15:00"},
        {"date": "2026-10-05"}
      ],
      "answers": [
        {"by": "Project lead", "about": "2026-02-27",
         "supervision": false, "company_equipment": false, "personal_service": false},
        {"by": "Project lead", "about": "2026-12-01", "personal_service": false}
      ]
    }
  ]
}
