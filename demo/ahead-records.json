{
  "as_of": "2026-12-31",
  "freelancers": [
    {
      "id": "F5",
      "name": "Võ Thị Giang",
      "contracts": [
        {"id": "GIANG-1", "from": "2026-01-05", "to": "2026-12-31"},
        {"id": "GIANG-2", "from": "2027-01-01", "to": "2027-12-31"}
      ],
      "answers": [
        {"by": "Project lead", "about": "2026-12-01",
         "supervision": false, "company_equipment": false, "personal_service": false}
      ]
    }
  ]
}
