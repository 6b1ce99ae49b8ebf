{
  "from": "2026-01-01",
  "to": "2026-12-31",
  "members": [
    {"id": "M1", "name": "Wanjiru Kamau", "farms": [{"id": "F1", "hectares": 0.4}]},
    {"id": "M2", "name": "Kiprono Langat", "farms": [
      {"id": "F2", "hectares": 1.2},
      {"id": "F3", "hectares": 0.2}
    ]},
    {"id": "M3", "name": "Moraa Nyakundi", "farms": [{"id": "F4", "hectares": 0.3, "kinds": ["riverside"]}]},
    {"id": "M4", "name": "Mutuma Gitonga", "farms": [{"id": "F5", "hectares": 0.25, "kinds": ["new"]}]},
    {"id": "M5", "name": "Chebet Rotich", "farms": [{"id": "F6", "hectares": 0.5}]},
    {"id": "M6", "name": "Njeri Mwangi", "farms": [{"id": "F7", "hectares": 0.1}]},
    {"id": "M7", "name": "Barasa Wekesa", "farms": [{"id": "F8", "hectares": 0.35, "kinds": ["riverside"]}]}
  ],
  "inspectors": ["Achieng", "Kibet"],
  "deliveries": [
    {"farm": "F1", "date": "2026-04-30", "kg": 2140.5},
    {"farm": "F1", "date": "2026-10-31", "kg": 1985},
    {"farm": "F2", "date": "2026-10-31", "kg": 12650.2},
    {"farm": "F3", "date": "2026-10-31", "kg": 1890},
    {"farm": "F4", "date": "2026-10-31", "kg": 3010.4},
    {"farm": "F5", "date": "2026-10-31", "kg": 1420},
    {"farm": "F6", "date": "2026-10-31", "kg": 5230.7},
    {"farm": "F7", "date": "2026-10-31", "kg": 2600},
    {"farm": "F8", "date": "2026-10-31", "kg": 3475.1},
    {"farm": "F99", "date": "2026-10-31", "kg": 84.5}
  ],
  "inspections": [
    {"farm": "F1", "date": "2026-05-04", "inspector": "Achieng", "lapses": []},
    {"farm": "F2", "date": "2026-05-04", "inspector": "Achieng", "lapses": []},
    {"farm": "F3", "date": "2026-05-04", "inspector": "Achieng", "lapses": []},
    {"farm": "F4", "date": "2026-05-11", "inspector": "Kibet", "lapses": []},
    {"farm": "F5", "date": "2026-05-11", "inspector": "Kibet", "lapses": []},
    {"farm": "F6", "date": "2026-05-12", "inspector": "Kibet", "lapses": []},
    {"farm": "F7", "date": "2026-05-18", "inspector": "Achieng", "lapses": []},
    {"farm": "F8", "date": "2026-05-18", "inspector": "Achieng", "lapses": ["river-buffer"]},
    {"farm": "F8", "date": "2026-07-20", "inspector": "Achieng", "lapses": []}
  ],
  "audits": [
    {"farm": "F1", "date": "2026-09-07", "lapses": []},
    {"farm": "F2", "date": "2026-09-07", "lapses": []},
    {"farm": "F4", "date": "2026-09-08", "lapses": ["river-buffer"]},
    {"farm": "F5", "date": "2026-09-08", "lapses": ["spray-records", "protective-gear"]},
    {"farm": "F5", "date": "2026-10-19", "lapses": ["spray-records"]}
  ]
}
