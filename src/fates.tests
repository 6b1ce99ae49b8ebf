// Which visits close or forgive a finding, under the example's scheme with a grace.
import ../certification { Leaf, LedgerRow, Revisit }
import ./certify/sheet
import ./fixtures {
  audit, clean_year, dated, day, delivery, example_scheme, forgiving, inspection, on,
  with_bare_river,
}
import ./summaries { forgiven_findings, outcome, spans }

test "an inspector's finding is forgiven from the next day until the last of its grace" {
  season = with_bare_river([inspection("F4", on(each("05-05", "05-18")), "B")])
  report = certification.assess(forgiving(), season)
  expect report.decision.verdict == :keeps and spans(report) == []
  expect outcome(report, "M4") == "good 6000.00 of 6000.00"
  expect certification.ledger_rows(forgiving(), season).has(LedgerRow {
    date: day(on("05-15")),
    member: "M4",
    farm: "F4",
    leaf: Leaf { delivered: 500, certified: 500, uncertified: 0 },
    reason: none,
  })
}

test "a visit a day too late, or on the finding's own day, forgives nothing" {
  (visited, to, left) =
    each(("05-19", "05-19", "good 5000.00"), ("05-04", "12-31", "suspended 1500.00"))
  report = certification.assess(forgiving(), with_bare_river([inspection("F4", on(visited), "B")]))
  expect report.decision.verdict == :keeps
  expect spans(report) == ["M4 2026-04-04 2026-{to} river-buffer"]
  expect outcome(report, "M4") == "{left} of 6000.00"
}

test "the auditor's return forgives the auditor's finding, which is still a miss" {
  var season = clean_year()
  season.audits[0].lapses = ["river-buffer"]
  season.audits.push(audit("F1", on("09-21")))
  report = certification.assess(forgiving(), season)
  expect report.decision.verdict == :keeps and spans(report) == []
  expect outcome(report, "M1") == "good 6000.00 of 6000.00"
  expect report.inspectors[0].misses.map(miss => miss.missed) == [["river-buffer"]]
  expect report.decision.tally.missed == 1

  season.audits[3].date = day(on("09-22"))
  late = certification.assess(forgiving(), season)
  expect late.decision.verdict == :keeps
  expect spans(late) == ["M1 2026-08-08 2026-09-22 river-buffer"]
  expect outcome(late, "M1") == "good 5000.00 of 6000.00"
}

test "no inspection forgives the auditor's finding" {
  var season = clean_year()
  season.audits[0].lapses = ["river-buffer"]
  season.inspections.push(inspection("F1", on("09-10"), "B"))
  open = certification.assess(forgiving(), season)
  expect spans(open) == ["M1 2026-08-08 2026-12-31 river-buffer"]
  expect outcome(open, "M1") == "suspended 3500.00 of 6000.00"

  season.audits.push(audit("F1", on("09-22")))
  expect spans(certification.assess(forgiving(), season))
    == ["M1 2026-08-08 2026-09-22 river-buffer"]
}

test "a forgiven finding has no wait" {
  scheme = dated(example_scheme(), "river-buffer", wait_days: 30, grace_days: 14)
  in_time = certification.assess(scheme, with_bare_river([inspection("F4", on("05-18"), "B")]))
  expect in_time.decision.verdict == :keeps and spans(in_time) == []

  late = certification.assess(scheme, with_bare_river([inspection("F4", on("05-19"), "B")]))
  expect late.decision.verdict == :keeps
  expect spans(late) == ["M4 2026-04-04 2026-06-18 river-buffer"]
  expect outcome(late, "M4") == "good 4500.00 of 6000.00"
}

test "each finding is judged from its own day, however many are forgiven" {
  lingering = [
    inspection("F4", on("05-12"), "B", ["river-buffer"]),
    inspection("F4", on("05-20"), "B"),
  ]
  report = certification.assess(forgiving(), with_bare_river(lingering))
  expect report.decision.verdict == :keeps
  expect spans(report) == ["M4 2026-04-04 2026-05-20 river-buffer"]
  expect outcome(report, "M4") == "good 5000.00 of 6000.00"

  recurring = [
    inspection("F4", on("05-12"), "B"),
    inspection("F4", on("06-10"), "B", ["river-buffer"]),
    inspection("F4", on("06-20"), "B"),
  ]
  twice = certification.assess(forgiving(), with_bare_river(recurring))
  expect twice.decision.verdict == :keeps and spans(twice) == []
}

test "a forgiven finding adds no lapse to another's span" {
  var season = with_bare_river([inspection("F4", on("05-10"), "B")])
  season.inspections[3].lapses.push("banned-pesticide")
  report = certification.assess(forgiving(), season)
  expect report.decision.verdict == :keeps
  expect spans(report) == ["M4 2026-04-04 2026-05-10 banned-pesticide"]
  expect outcome(report, "M4") == "good 5500.00 of 6000.00"
}

test "an unreliable inspector's visit forgives nothing, but the auditor's does" {
  var season = with_bare_river([
    inspection("F4", on("05-10"), "B"),
    inspection("F1", on("09-01"), "B"),
    inspection("F2", on("09-01"), "B"),
  ])
  for edit audit in season.audits[..2] { audit.lapses = ["spray-records"] }
  season.audits.push(audit("F5", on("09-07")))
  report = certification.assess(forgiving(), season)
  expect report.decision.verdict == :keeps and report.inspectors[1].is_unreliable
  expect spans(report) == ["M4 2026-04-04 2026-12-31 river-buffer"]
  expect outcome(report, "M4") == "suspended 1500.00 of 6000.00"

  season.audits.push(audit("F4", on("05-12")))
  checked = certification.assess(forgiving(), season)
  expect checked.decision.verdict == :keeps and spans(checked) == []
  expect outcome(checked, "M4") == "good 6000.00 of 6000.00"
}

test "a pass that the auditor contradicts that day neither forgives nor closes the finding" {
  passed = each("05-18", "05-25")
  var season = with_bare_river([inspection("F4", on(passed), "B")])
  season.audits += [audit("F4", on(passed), ["river-buffer"]), audit("F4", on("06-01"))]
  report = certification.assess(forgiving(), season)
  expect spans(report) == ["M4 2026-04-04 2026-06-01 river-buffer"]
  expect outcome(report, "M4") == "good 5000.00 of 6000.00"
  expect report.inspectors[1].misses.map(miss => miss.farm) == ["F4"]
}

test "a pass on another day than the auditor's finding still forgives" {
  (found, passed, returned) = each(("05-17", "05-18", "05-31"), ("05-10", "05-12", "05-24"))
  var season = with_bare_river([inspection("F4", on(passed), "B")])
  if found == "05-10" { season.inspections.push(inspection("F4", on(found), "B")) }
  season.audits += [audit("F4", on(found), ["river-buffer"]), audit("F4", on(returned))]
  report = certification.assess(forgiving(), season)
  expect spans(report) == [] and outcome(report, "M4") == "good 6000.00 of 6000.00"
}

test "a pass still forgives if the auditor found another lapse that day, or at another farm" {
  var season = with_bare_river([inspection("F4", on("05-18"), "B")])
  season.audits.push(
    each(audit("F4", on("05-18"), ["spray-records"]), audit("F1", on("05-18"), ["river-buffer"]))
  )
  expect not spans(certification.assess(forgiving(), season)).any(span => span.starts_with("M4"))
}

test "a clean audit forgives an earlier finding, but not an inspector's on its own day" {
  var season = with_bare_river([inspection("F4", on("05-18"), "B", ["river-buffer"])])
  season.audits.push(audit("F4", on("05-18")))
  report = certification.assess(forgiving(), season)
  expect forgiven_findings(report) == ["M4 F4 river-buffer 2026-05-04 inspector 2026-05-18"]
  expect spans(report) == ["M4 2026-04-18 2026-12-31 river-buffer"]
  expect outcome(report, "M4") == "suspended 2000.00 of 6000.00"
  expect report.revisits
    == [Revisit { farm: "F4", member: "M4", by: :inspector, reasons: [:inspector_lapse] }]
}

test "a reliable inspector's visit forgives an unreliable one's finding" {
  var season = clean_year()
  season.audits.push(audit("F4", on("09-07")))
  for edit visit in season.audits[..2] { visit.lapses = ["spray-records"] }
  season.inspections[4].lapses = ["river-buffer"]
  season.inspections.push(inspection("F5", on("05-10"), "B"))
  report = certification.assess(forgiving(), season)
  expect report.inspectors[0].is_unreliable
  expect forgiven_findings(report) == ["M5 F5 river-buffer 2026-05-04 inspector 2026-05-10"]
  expect spans(report) == [] and outcome(report, "M5") == "good 6000.00 of 6000.00"
  expect report.decision.verdict == :keeps and report.leaf.certified == 30_000
}

test "of two lapses that one visit closes, only the one with a grace is forgiven" {
  var season = with_bare_river([inspection("F4", on("05-10"), "B")])
  season.inspections[3].lapses.push("banned-pesticide")
  season.deliveries.push(delivery("F4", 2000, on("01-15")))
  report = certification.assess(forgiving(), season)
  expect forgiven_findings(report) == ["M4 F4 river-buffer 2026-05-04 inspector 2026-05-10"]
  expect spans(report) == ["M4 2026-04-04 2026-05-10 banned-pesticide"]
  expect outcome(report, "M4") == "warned 7000.00 of 8000.00"

  rows = certification.ledger_rows(forgiving(), season).map(row => sheet.line(row))
  expect rows.has("2026-04-15,M4,F4,500.00,0.00,500.00,suspended\n")
  expect rows.has("2026-05-15,M4,F4,500.00,500.00,0.00,\n")
  expect rows.has("2026-11-15,M4,F4,500.00,500.00,0.00,\n")
  expect rows.has("2026-12-15,M4,F4,500.00,0.00,500.00,ceiling\n")
}
