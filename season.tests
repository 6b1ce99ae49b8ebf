import json
import ./src/fixtures { audit, delivery, inspection, season_of }

test "a season with an impossible record is refused" {
  season = Season { ..season_of(1), deliveries: [delivery("a", 12.5)] }
  written = json.encode(season)
  expect json.decode_strict<Season>(written) == season

  (good, bad, path) = each(
    ("12.50", "-0.01", "deliveries[0].kg"),
    ("12.50", "12.505", "deliveries[0].kg"),  // Rounding this would lose leaf.
    ("1.0000", "1.00005", "members[0].farms[0].hectares"),
    ("1.0000", "0", "members[0].farms[0].hectares"),
    (`{"id":"a","hectares":1.0000,"kinds":[]}`, "", "members[0]"),
    ("2026-12-31", "2026-02-30", "to"),
    ("2026-12-31", "2025-12-31", ""),
  )
  _ = json.decode_strict<Season>(written.replace(good, bad)) catch e {
    expect e.path == path
    return
  }

  panic("{bad} was accepted")
}

// A visit that had lost its list of lapses would otherwise be read as a clean one.
test "a season that leaves out a list is refused" {
  empty = season_of(1)
  (season, field) = each(
    (empty, "deliveries"),
    (empty, "inspections"),
    (empty, "audits"),
    (Season { ..empty, inspections: [inspection("a", 1, "ann")] }, "lapses"),
    (Season { ..empty, audits: [audit("a", 1)] }, "lapses"),
  )
  _ = json.decode_strict<Season>(json.encode(season).replace(",\"{field}\":[]", "")) catch e {
    expect e.text().ends_with("is needed") and e.text().contains(field)
    return
  }

  panic("a season without {field} was accepted")
}
