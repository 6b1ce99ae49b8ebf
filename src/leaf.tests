// A year of monthly deliveries, under the example's scheme with `dated_leaf`.
import ../certification { LedgerRow, Report }
import ./fixtures {
  audit, clean_year, dated, day, delivery, example_scheme, farm, forgiving, inspection, monthly, on,
  waiting, with_bare_river,
}
import ../scheme { Scheme }
import ../season { Season }

fn with_open_pesticide() -> Season {
  var season = clean_year()
  season.audits[0].lapses = ["banned-pesticide"]
  season
}

fn with_closed_pesticide() -> Season {
  var season = with_open_pesticide()
  season.audits.push(audit("F1", on("10-20")))
  season
}

fn spans(report: Report) -> List<Text> {
  (report.suspensions else []).map(
    span => "{span.member} {span.from} {span.to} {span.lapses.join(" ")}"
  )
}

fn outcome(report: Report, member: Int) -> Text {
  (standing, leaf) = (report.members[member - 1].standing, report.members[member - 1].leaf)
  "{standing.name} {leaf.certified} of {leaf.delivered}"
}

fn line(row: LedgerRow) -> Text {
  "{row.date} {row.leaf.certified} {row.leaf.uncertified} {row.reason?.name else "-"}"
}

fn lines_of_f1(scheme: Scheme, season: Season) -> List<Text> {
  certification.ledger_rows(scheme, season).filter(row => row.farm == "F1").map(row => line(row))
}

test "a lapse that was closed still costs the leaf of its span, both ends included" {
  var season = with_closed_pesticide()
  report = certification.assess(waiting(), season)
  expect report.decision.verdict == :keeps and report.leaf.certified == 28_500
  expect spans(report) == ["M1 2026-08-08 2026-11-03 banned-pesticide"]
  expect outcome(report, 1) == "good 4500.00 of 6000.00"

  undated = certification.assess(example_scheme(), season)
  expect undated.suspensions is none and outcome(undated, 1) == "good 6000.00 of 6000.00"

  for date in ["08-07", "08-08", "11-03", "11-04"] {
    season.deliveries.push(delivery("F1", 10, on(date)))
  }

  expect outcome(certification.assess(waiting(), season), 1) == "good 4520.00 of 6040.00"
}

test "a suspended member keeps the leaf from before the span" {
  (found, from, certified) = each(("12-28", "11-28", "5500.00"), ("09-20", "09-08", "4000.00"))
  var season = clean_year()
  season.audits.push(audit("F1", on(found), ["river-buffer"]))
  report = certification.assess(waiting(), season)
  expect spans(report) == ["M1 2026-{from} 2026-12-31 river-buffer"]
  expect outcome(report, 1) == "suspended {certified} of 6000.00"
}

test "inspections on either side of the auditor's finding win no leaf back" {
  var season = with_open_pesticide()
  season.inspections += [inspection("F1", on("09-06"), "B"), inspection("F1", on("10-01"), "B")]
  (days, from, certified) = each((30, "08-08", "3500.00"), (9_999_999, "01-01", "0.00"))
  report =
    certification.assess(dated(example_scheme(), "banned-pesticide", days, wait_days: 14), season)
  expect report.decision.verdict == :keeps
  expect spans(report) == ["M1 2026-{from} 2026-12-31 banned-pesticide"]
  expect outcome(report, 1) == "suspended {certified} of 6000.00"
}

test "an inspector's findings make spans, which are joined if no day lies between" {
  var season = clean_year()
  season.inspections[3].lapses = ["river-buffer"]
  season.inspections.push(inspection("F4", on("06-20"), "B"))
  one = certification.assess(waiting(), season)
  expect spans(one) == ["M4 2026-04-04 2026-06-20 river-buffer"]
  expect outcome(one, 4) == "good 4500.00 of 6000.00"

  season.inspections += [
    inspection("F4", on("07-21"), "B", ["banned-pesticide"]),
    inspection("F4", on("08-01"), "B"),
  ]
  joined = certification.assess(waiting(), season)
  expect spans(joined) == ["M4 2026-04-04 2026-08-15 river-buffer banned-pesticide"]
  expect outcome(joined, 4) == "good 3500.00 of 6000.00"

  season.inspections[6].date = day(on("07-22"))
  expect spans(certification.assess(waiting(), season))
    == ["M4 2026-04-04 2026-06-20 river-buffer", "M4 2026-06-22 2026-08-15 banned-pesticide"]
}

fn with_second_farm(take season: Season) -> Season {
  season.members[0].farms.push(farm("F6", 0.5))
  season.deliveries += monthly("F6", 500)
  season
}

test "a span covers all of the member's farms" {
  var season = with_second_farm(with_closed_pesticide())
  season.inspections.push(inspection("F6", on("05-04"), "A"))
  expect outcome(certification.assess(waiting(), season), 1) == "good 9000.00 of 12000.00"
}

test "a suspended member with an unverified farm has no leaf certified outside the span either" {
  var scheme = waiting()
  scheme.limits.uninspected_percent = 20
  season = with_second_farm(with_open_pesticide())
  report = certification.assess(scheme, season)
  expect report.decision.verdict == :keeps and outcome(report, 1) == "suspended 0.00 of 12000.00"
  expect lines_of_f1(scheme, season)[6..8]
    == ["2026-07-15 0.00 500.00 unverified", "2026-08-15 0.00 500.00 suspended"]
}

test "leaf in a span uses up the ceiling too, and none is certified without the certificate" {
  var season = with_closed_pesticide()
  season.deliveries = monthly("F1", 700) + season.deliveries[12..]
  expect outcome(certification.assess(waiting(), season), 1) == "warned 5400.00 of 8400.00"
  expect lines_of_f1(waiting(), season)[9..] == [
    "2026-10-15 0.00 700.00 suspended",
    "2026-11-15 500.00 200.00 ceiling",
    "2026-12-15 0.00 700.00 ceiling",
  ]

  season.audits.retain(audit => audit.farm != "F3")
  report = certification.assess(waiting(), season)
  expect report.decision.verdict == :undecided and report.leaf.certified == 0
  expect spans(report) == ["M1 2026-08-08 2026-11-03 banned-pesticide"]
  expect certification.ledger_rows(waiting(), season).map(row => row.reason?.name else "-")
    == List.filled(60, "group")
}

test "an inspector's finding is forgiven from the next day until the last of its grace" {
  season = with_bare_river([inspection("F4", on(each("05-05", "05-18")), "B")])
  report = certification.assess(forgiving(), season)
  expect report.decision.verdict == :keeps and spans(report) == []
  expect outcome(report, 4) == "good 6000.00 of 6000.00"
  expect certification.ledger_rows(forgiving(), season).has(LedgerRow {
    date: day(on("05-15")),
    member: "M4",
    farm: "F4",
    leaf: Leaf { delivered: 500, certified: 500, uncertified: 0 },
    reason: none,
  })
}

test "a visit a day too late, or on the finding's own day, forgives nothing" {
  (visited, to, left) =
    each(("05-19", "05-19", "good 5000.00"), ("05-04", "12-31", "suspended 1500.00"))
  report = certification.assess(forgiving(), with_bare_river([inspection("F4", on(visited), "B")]))
  expect report.decision.verdict == :keeps
  expect spans(report) == ["M4 2026-04-04 2026-{to} river-buffer"]
  expect outcome(report, 4) == "{left} of 6000.00"
}

test "the auditor's return forgives the auditor's finding, which is still a miss" {
  var season = clean_year()
  season.audits[0].lapses = ["river-buffer"]
  season.audits.push(audit("F1", on("09-21")))
  report = certification.assess(forgiving(), season)
  expect report.decision.verdict == :keeps and spans(report) == []
  expect outcome(report, 1) == "good 6000.00 of 6000.00"
  expect report.inspectors[0].misses.map(miss => miss.missed) == [["river-buffer"]]
  expect report.decision.tally.missed == 1

  season.audits[3].date = day(on("09-22"))
  late = certification.assess(forgiving(), season)
  expect late.decision.verdict == :keeps
  expect spans(late) == ["M1 2026-08-08 2026-09-22 river-buffer"]
  expect outcome(late, 1) == "good 5000.00 of 6000.00"
}

test "no inspection forgives the auditor's finding" {
  var season = clean_year()
  season.audits[0].lapses = ["river-buffer"]
  season.inspections.push(inspection("F1", on("09-10"), "B"))
  open = certification.assess(forgiving(), season)
  expect spans(open) == ["M1 2026-08-08 2026-12-31 river-buffer"]
  expect outcome(open, 1) == "suspended 3500.00 of 6000.00"

  season.audits.push(audit("F1", on("09-22")))
  expect spans(certification.assess(forgiving(), season))
    == ["M1 2026-08-08 2026-09-22 river-buffer"]
}

test "a forgiven finding has no wait" {
  scheme = dated(example_scheme(), "river-buffer", wait_days: 30, grace_days: 14)
  in_time = certification.assess(scheme, with_bare_river([inspection("F4", on("05-18"), "B")]))
  expect in_time.decision.verdict == :keeps and spans(in_time) == []

  late = certification.assess(scheme, with_bare_river([inspection("F4", on("05-19"), "B")]))
  expect late.decision.verdict == :keeps
  expect spans(late) == ["M4 2026-04-04 2026-06-18 river-buffer"]
  expect outcome(late, 4) == "good 4500.00 of 6000.00"
}

test "each finding is judged from its own day, however many are forgiven" {
  lingering = [
    inspection("F4", on("05-12"), "B", ["river-buffer"]),
    inspection("F4", on("05-20"), "B"),
  ]
  report = certification.assess(forgiving(), with_bare_river(lingering))
  expect report.decision.verdict == :keeps
  expect spans(report) == ["M4 2026-04-04 2026-05-20 river-buffer"]
  expect outcome(report, 4) == "good 5000.00 of 6000.00"

  recurring = [
    inspection("F4", on("05-12"), "B"),
    inspection("F4", on("06-10"), "B", ["river-buffer"]),
    inspection("F4", on("06-20"), "B"),
  ]
  twice = certification.assess(forgiving(), with_bare_river(recurring))
  expect twice.decision.verdict == :keeps and spans(twice) == []
}

test "a forgiven finding adds no lapse to another's span" {
  var season = with_bare_river([inspection("F4", on("05-10"), "B")])
  season.inspections[3].lapses.push("banned-pesticide")
  report = certification.assess(forgiving(), season)
  expect report.decision.verdict == :keeps
  expect spans(report) == ["M4 2026-04-04 2026-05-10 banned-pesticide"]
  expect outcome(report, 4) == "good 5500.00 of 6000.00"
}

test "an unreliable inspector's visit forgives nothing, but the auditor's does" {
  var season = with_bare_river([
    inspection("F4", on("05-10"), "B"),
    inspection("F1", on("09-01"), "B"),
    inspection("F2", on("09-01"), "B"),
  ])
  for edit audit in season.audits[..2] { audit.lapses = ["spray-records"] }
  season.audits.push(audit("F5", on("09-07")))
  report = certification.assess(forgiving(), season)
  expect report.decision.verdict == :keeps and report.inspectors[1].is_unreliable
  expect spans(report) == ["M4 2026-04-04 2026-12-31 river-buffer"]
  expect outcome(report, 4) == "suspended 1500.00 of 6000.00"

  season.audits.push(audit("F4", on("05-12")))
  checked = certification.assess(forgiving(), season)
  expect checked.decision.verdict == :keeps and spans(checked) == []
  expect outcome(checked, 4) == "good 6000.00 of 6000.00"
}

test "a pass that the auditor contradicts that day neither forgives nor closes the finding" {
  passed = each("05-18", "05-25")
  var season = with_bare_river([inspection("F4", on(passed), "B")])
  season.audits += [audit("F4", on(passed), ["river-buffer"]), audit("F4", on("06-01"))]
  report = certification.assess(forgiving(), season)
  expect spans(report) == ["M4 2026-04-04 2026-06-01 river-buffer"]
  expect outcome(report, 4) == "good 5000.00 of 6000.00"
  expect report.inspectors[1].misses.map(miss => miss.farm) == ["F4"]
}

test "a pass on another day than the auditor's finding still forgives" {
  (found, passed, returned) = each(("05-17", "05-18", "05-31"), ("05-10", "05-12", "05-24"))
  var season = with_bare_river([inspection("F4", on(passed), "B")])
  if found == "05-10" { season.inspections.push(inspection("F4", on(found), "B")) }
  season.audits += [audit("F4", on(found), ["river-buffer"]), audit("F4", on(returned))]
  report = certification.assess(forgiving(), season)
  expect spans(report) == [] and outcome(report, 4) == "good 6000.00 of 6000.00"
}

test "a pass still forgives if the auditor found another lapse that day, or at another farm" {
  var season = with_bare_river([inspection("F4", on("05-18"), "B")])
  season.audits.push(
    each(audit("F4", on("05-18"), ["spray-records"]), audit("F1", on("05-18"), ["river-buffer"]))
  )
  expect not spans(certification.assess(forgiving(), season)).any(span => span.starts_with("M4"))
}
