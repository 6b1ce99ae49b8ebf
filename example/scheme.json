{
  "criteria": [
    {"id": "spray-records", "consequence": "warns"},
    {"id": "protective-gear", "consequence": "warns", "counts_as_miss": false},
    {"id": "river-buffer", "consequence": "suspends"},
    {"id": "banned-pesticide", "consequence": "suspends"},
    {"id": "child-labour", "consequence": "fails_group"}
  ],
  "sample": {"at_least": 3, "square_root": true},
  "kinds": [
    {"id": "new", "sample": {"at_least": 1}},
    {"id": "riverside", "sample": {"at_least": 1, "percent": 50}},
    {"id": "large", "from_hectares": 1, "sample": {"at_least": 1}}
  ],
  "harvest": {"min_kg_per_hectare": 2000, "max_kg_per_hectare": 15000},
  "inspectors": {"unreliable_at_members": 2, "compare_within_days": 180},
  "limits": {
    "unreliable_inspectors": 1,
    "missed_percent": 60,
    "uninspected_percent": 0,
    "overdelivering_percent": 20
  }
}
