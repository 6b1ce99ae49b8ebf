// The leaf that a year of monthly deliveries earns, under the example's scheme with `dated_leaf`.
import ../certification { LedgerRow }
import ./fixtures {
  audit, clean_year, dated, delivery, example_scheme, farm, inspection, monthly, on, waiting,
}
import ../scheme { Scheme }
import ../season { Season }
import ./summaries { outcome, spans }

fn with_open_pesticide() -> Season {
  var season = clean_year()
  season.audits[0].lapses = ["banned-pesticide"]
  season
}

fn with_closed_pesticide() -> Season {
  var season = with_open_pesticide()
  season.audits.push(audit("F1", on("10-20")))
  season
}

fn line(row: LedgerRow) -> Text {
  "{row.date} {row.leaf.certified} {row.leaf.uncertified} {row.reason?.name else "-"}"
}

fn lines_of_f1(scheme: Scheme, season: Season) -> List<Text> {
  certification.ledger_rows(scheme, season).filter(row => row.farm == "F1").map(row => line(row))
}

test "a lapse that was closed still costs the leaf of its span, both ends included" {
  var season = with_closed_pesticide()
  report = certification.assess(waiting(), season)
  expect report.decision.verdict == :keeps and report.leaf.certified == 28_500
  expect spans(report) == ["M1 2026-08-08 2026-11-03 banned-pesticide"]
  expect outcome(report, "M1") == "good 4500.00 of 6000.00"

  undated = certification.assess(example_scheme(), season)
  expect undated.suspensions is none and outcome(undated, "M1") == "good 6000.00 of 6000.00"

  for date in ["08-07", "08-08", "11-03", "11-04"] {
    season.deliveries.push(delivery("F1", 10, on(date)))
  }

  expect outcome(certification.assess(waiting(), season), "M1") == "good 4520.00 of 6040.00"
}

test "a suspended member keeps the leaf from before the span" {
  (found, from, certified) = each(("12-28", "11-28", "5500.00"), ("09-20", "09-08", "4000.00"))
  var season = clean_year()
  season.audits.push(audit("F1", on(found), ["river-buffer"]))
  report = certification.assess(waiting(), season)
  expect spans(report) == ["M1 2026-{from} 2026-12-31 river-buffer"]
  expect outcome(report, "M1") == "suspended {certified} of 6000.00"
}

test "inspections on either side of the auditor's finding win no leaf back" {
  var season = with_open_pesticide()
  season.inspections += [inspection("F1", on("09-06"), "B"), inspection("F1", on("10-01"), "B")]
  (days, from, certified) = each((30, "08-08", "3500.00"), (9_999_999, "01-01", "0.00"))
  report =
    certification.assess(dated(example_scheme(), "banned-pesticide", days, wait_days: 14), season)
  expect report.decision.verdict == :keeps
  expect spans(report) == ["M1 2026-{from} 2026-12-31 banned-pesticide"]
  expect outcome(report, "M1") == "suspended {certified} of 6000.00"
}

fn with_second_farm(take season: Season) -> Season {
  season.members[0].farms.push(farm("F6", 0.5))
  season.deliveries += monthly("F6", 500)
  season
}

test "a span covers all of the member's farms" {
  var season = with_second_farm(with_closed_pesticide())
  season.inspections.push(inspection("F6", on("05-04"), "A"))
  expect outcome(certification.assess(waiting(), season), "M1") == "good 9000.00 of 12000.00"
}

test "a suspended member with an unverified farm has no leaf certified outside the span" {
  var scheme = waiting()
  scheme.limits.uninspected_percent = 20
  season = with_second_farm(with_open_pesticide())
  report = certification.assess(scheme, season)
  expect report.decision.verdict == :keeps and outcome(report, "M1") == "suspended 0.00 of 12000.00"
  expect lines_of_f1(scheme, season)[6..8]
    == ["2026-07-15 0.00 500.00 unverified", "2026-08-15 0.00 500.00 suspended"]
}

test "leaf in a span uses up the ceiling too, and none is certified without the certificate" {
  var season = with_closed_pesticide()
  season.deliveries = monthly("F1", 700) + season.deliveries[12..]
  expect outcome(certification.assess(waiting(), season), "M1") == "warned 5400.00 of 8400.00"
  expect lines_of_f1(waiting(), season)[9..] == [
    "2026-10-15 0.00 700.00 suspended",
    "2026-11-15 500.00 200.00 ceiling",
    "2026-12-15 0.00 700.00 ceiling",
  ]

  season.audits.retain(audit => audit.farm != "F3")
  report = certification.assess(waiting(), season)
  expect report.decision.verdict == :undecided and report.leaf.certified == 0
  expect spans(report) == ["M1 2026-08-08 2026-11-03 banned-pesticide"]
  expect certification.ledger_rows(waiting(), season).map(row => row.reason?.name else "-")
    == List.filled(60, "group")
}
