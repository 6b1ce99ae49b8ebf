import ./src/fixtures { audit, delivery, farm, inspection, lenient_scheme, season_of }
import ./scheme { Quota }

// Ann has passed a, b and c, and ben has passed d. Each has delivered 100 kg.
fn inspected_season() -> Season {
  ids: List<Id> = ["a", "b", "c", "d"]
  Season {
    ..season_of(4),
    inspections: ids.map(id => inspection(id, 1, if id == "d" { "ben" } else { "ann" })),
    deliveries: ids.map(id => delivery(id, 100)),
  }
}

fn standings(report: Report) -> Text {
  report.members.map(member => member.standing.name).join(" ")
}

test "one member's lapse costs only that member" {
  var scheme = lenient_scheme()
  scheme.limits.unreliable_inspectors = 0
  report = assess(scheme, Season { ..inspected_season(), audits: [audit("a", 9, ["pesticide"])] })
  expect report.decision.verdict == :keeps
  expect standings(report) == "suspended good good good"
  expect report.leaf == Leaf { delivered: 400, certified: 300, uncertified: 100 }
}

test "one member's lapse fails the group if its criterion says so" {
  season = Season { ..inspected_season(), audits: [audit("a", 9, ["child-labour"])] }
  report = assess(lenient_scheme(), season)
  expect report.decision.verdict == :loses and report.decision.grounds == [:fatal_lapse]
  expect report.leaf == Leaf { delivered: 400, certified: 0, uncertified: 400 }
}

test "an inspector's repeated misses put the inspector's other farms in doubt" {
  audits = [audit("a", 9, ["records"]), audit("b", 9, ["records"])]
  var scheme = lenient_scheme()
  report = assess(scheme, Season { ..inspected_season(), audits })
  expect report.decision.verdict == :keeps
  expect standings(report) == "warned warned unverified good"
  expect report.leaf.certified == 300

  scheme.limits.unreliable_inspectors = 0
  strict = assess(scheme, Season { ..inspected_season(), audits })
  expect strict.decision.grounds == [:unreliable_inspectors]
}

test "two misses cost the group nothing if the scheme asks for three" {
  audits = [audit("a", 9, ["records"]), audit("b", 9, ["records"])]
  var scheme = lenient_scheme()
  scheme.inspectors.unreliable_at_members = 3
  scheme.limits.unreliable_inspectors = 0
  report = assess(scheme, Season { ..inspected_season(), audits })
  expect report.decision.verdict == :keeps and standings(report) == "warned warned good good"
}

test "no leaf is certified while the sample is short" {
  scheme = Scheme { ..lenient_scheme(), sample: Quota { at_least: 2 } }
  report = assess(scheme, Season { ..inspected_season(), audits: [audit("a", 8), audit("a", 9)] })
  expect report.decision.verdict == :undecided and standings(report) == "good good good good"
  expect report.leaf == Leaf { delivered: 400, certified: 0, uncertified: 400 }
}

test "leaf above a ceiling or from an outsider is uncertified, and isn't lost" {
  var season = inspected_season()
  season.deliveries += [delivery("a", 900.25), delivery("stranger", 7.5)]
  report = assess(lenient_scheme(), season)
  expect report.members[0].leaf == Leaf { delivered: 1000.25, certified: 1000, uncertified: 0.25 }
  expect report.leaf == Leaf { delivered: 1307.75, certified: 1300, uncertified: 7.75 }
}

test "a member with two farms counts once against each limit" {
  var season = season_of(3)
  season.members[0].farms.push(farm("a2"))
  season.members[1].farms.push(farm("b2"))
  season.inspections = [inspection("a", 1, "ann"), inspection("a2", 1, "ann")]
  season.audits = [audit("a", 9, ["child-labour"]), audit("a2", 9, ["child-labour"]), audit("c", 9)]
  season.deliveries = [delivery("b", 1001), delivery("b2", 1001)]
  expect assess(lenient_scheme(), season).decision.tally == verdict.Tally {
    members: 3,
    audited: 2,
    fatal_lapse: 1,
    missed: 1,
    uninspected: 2,
    overdelivering: 1,
    unreliable_inspectors: 0,
  }
}

test "inconsistent records get no report" {
  expect assess(lenient_scheme(), Season {
    ..season_of(1),
    audits: [audit("b", 1)],
  }) fails Problem { reason: :unknown_id("b"), .. }
}
