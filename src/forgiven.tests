import ../certification
import ./fixtures {
  audit, clean_year, criterion_of, farm, forgiving, inspection, on, with_bare_river,
}
import ./summaries { forgiven_findings }

test "each side's finding is listed with the first visit that could close it" {
  var season = with_bare_river([inspection("F4", on("05-18"), "B")])
  season.audits += [audit("F4", on("05-17"), ["river-buffer"]), audit("F4", on("05-31"))]
  expect forgiven_findings(certification.assess(forgiving(), season)) == [
    "M4 F4 river-buffer 2026-05-04 inspector 2026-05-18",
    "M4 F4 river-buffer 2026-05-17 auditor 2026-05-31",
  ]
}

test "a pass that the auditor contradicts isn't the one that closed a finding" {
  var season =
    with_bare_river([inspection("F4", on("05-10"), "B"), inspection("F4", on("05-12"), "B")])
  season.audits += [audit("F4", on("05-10"), ["river-buffer"]), audit("F4", on("05-24"))]
  expect forgiven_findings(certification.assess(forgiving(), season)) == [
    "M4 F4 river-buffer 2026-05-04 inspector 2026-05-12",
    "M4 F4 river-buffer 2026-05-10 auditor 2026-05-24",
  ]
}

test "a day's findings are listed once for each side, with the auditor's first" {
  var season = clean_year()
  season.audits[0].lapses = ["river-buffer"]
  season.audits.push(audit("F1", on("09-21")))
  season.inspections += [
    inspection("F1", on("09-07"), "A", ["river-buffer"]),
    inspection("F1", on("09-07"), "B", ["river-buffer"]),
    inspection("F1", on("09-10"), "B"),
  ]
  report = certification.assess(forgiving(), season)
  expect report.suspensions == []
  expect forgiven_findings(report) == [
    "M1 F1 river-buffer 2026-09-07 auditor 2026-09-21",
    "M1 F1 river-buffer 2026-09-07 inspector 2026-09-10",
  ]
}

test "forgiven findings go by farm, then by day, then by the scheme's lapses, whatever the verdict" {
  var scheme = forgiving(), season = clean_year()
  criterion_of(edit scheme, "banned-pesticide").grace_days = 14
  season.members[0].farms.push(farm("F0"))
  season.audits = [audit("F1", on("06-02"), ["banned-pesticide"]), audit("F1", on("06-03"))]
  season.inspections += [
    inspection("F0", on("02-01"), "B", ["river-buffer"]),
    inspection("F0", on("02-02"), "B"),
    inspection("F1", on("06-02"), "B", ["river-buffer"]),
    inspection("F1", on("06-01"), "B", ["banned-pesticide"]),
  ]
  is_fatal = each(true, false)
  if is_fatal { season.inspections[4].lapses = ["child-labour"] }
  report = certification.assess(scheme, season)
  expect report.decision.verdict == if is_fatal { :loses } else { :undecided }
  expect forgiven_findings(report) == [
    "M1 F1 banned-pesticide 2026-06-01 inspector 2026-06-03",
    "M1 F1 river-buffer 2026-06-02 inspector 2026-06-03",
    "M1 F1 banned-pesticide 2026-06-02 auditor 2026-06-03",
    "M1 F0 river-buffer 2026-02-01 inspector 2026-02-02",
  ]
}
