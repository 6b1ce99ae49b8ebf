import ./fixtures { audit, delivery, farm, inspection, season_of }

test "each record goes to its own farm" {
  season = Season {
    ..season_of(0),
    members: [Member { id: "A", farms: [farm("upper"), farm("lower")] }],
    deliveries: [delivery("lower", 0.1), delivery("upper", 7), delivery("lower", 0.2)],
    inspections: [inspection("upper", 1, "ann")],
    audits: [audit("lower", 9), audit("lower", 2)],
  }

  [upper, lower] = compile(season).members[0].farms else panic("A has two farms")
  expect upper.delivered == 7 and lower.delivered == 0.3
  expect upper.inspections == season.inspections and lower.inspections.is_empty()
  expect upper.audits.is_empty() and lower.audits == season.audits
}

test "leaf from outside the register is kept apart, by farm" {
  deliveries = [delivery("z", 1), delivery("a", 2), delivery("y", 4), delivery("z", 8)]
  dossiers = compile(Season { ..season_of(2), deliveries })
  expect dossiers.members.map(member => member.farms[0].delivered) == [2, 0]
  expect dossiers.outsiders
    == [Outsider { farm: "y", delivered: 4 }, Outsider { farm: "z", delivered: 9 }]
}
