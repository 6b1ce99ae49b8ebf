import ../certification { Report }
import ./fixtures { audit, day, example_scheme, farm_ids, inspection, numbered_season, on }
import ../season { Audit }

// A passes all 100 farms on one day. On 7 September the auditor visits ten, and finds the lapse at
// the first few.
fn audited_group(inspected: Int, failed: Int, lapse: Id = "banned-pesticide") -> Season {
  var season = numbered_season(100)
  season.inspections = farm_ids(100).map(id => inspection(id, inspected, "A"))
  season.audits = farm_ids(10).map(id => audit(id, on("09-07")))
  for edit visit in season.audits[..failed] { visit.lapses = [lapse] }
  season
}

fn assessed(season: Season) -> Report { certification.assess(example_scheme(), season) }

fn at_f1(inspected: Date?, lapses: List<Id>) -> UnblamedAudit {
  UnblamedAudit { member: "M1", farm: "F1", inspected, audited: day(on("09-07")), lapses }
}

fn outcome(season: Season) -> Text {
  report = assessed(season)
  tally = report.decision.tally
  "{tally.missed} of {tally.audited}, {report.decision.verdict.name}, {report.leaf.certified} kg"
}

test "a group whose whole sample failed loses, however early or late it inspected" {
  (inspected, old_date) = each<(Int, Date?)>((on("01-15"), day(on("01-15"))), (on("09-08"), none))
  season = audited_group(inspected, 10)
  expect outcome(season) == "10 of 10, loses, 0.00 kg"
  report = assessed(season)
  expect report.decision.grounds == [:missed]
  expect report.inspectors[0].members_compared == 0 and not report.inspectors[0].is_unreliable
  expect report.unblamed_audits.map(entry => entry.farm) == farm_ids(10)
  expect report.unblamed_audits.all(entry => entry.inspected == old_date)
}

test "lapses that nobody is blamed for are held to the limit, once the sample is complete" {
  expect outcome(audited_group(on("01-15"), 6)) == "6 of 10, keeps, 188000.00 kg"
  expect outcome(audited_group(on("01-15"), 7)) == "7 of 10, loses, 0.00 kg"

  var short = audited_group(on("01-15"), 9)
  short.audits.truncate(9)
  expect outcome(short) == "9 of 9, undecided, 0.00 kg"
}

test "a lapse that the old inspection found too doesn't count" {
  var season = audited_group(on("01-15"), 10)
  for edit visit in season.inspections[..10] { visit.lapses = ["banned-pesticide"] }
  expect outcome(season) == "0 of 10, keeps, 180000.00 kg"
}

test "a lapse that's never a miss doesn't count" {
  season = audited_group(each(on("01-15"), on("09-08")), 10, "protective-gear")
  expect outcome(season) == "0 of 10, keeps, 200000.00 kg"
}

test "a lapse that began after a clean audit doesn't count" {
  var season = audited_group(on("01-15"), 0)
  season.audits.push(audit("F1", on("10-19"), ["banned-pesticide"]))
  expect outcome(season) == "0 of 10, keeps, 198000.00 kg"
}

test "a member counts once, for a lapse that was nobody's miss and then an inspector's" {
  var season = audited_group(on("09-08"), 1)
  season.audits.push(audit("F1", on("10-19"), ["banned-pesticide"]))
  expect outcome(season) == "1 of 10, keeps, 198000.00 kg"
  report = assessed(season)
  expect report.unblamed_audits == [at_f1(none, ["banned-pesticide"])]
  expect report.inspectors[0].misses.map(miss => miss.audited) == [day(on("10-19"))]
}

test "an inspection is too old to blame on the day after the limit" {
  (age, blamed, unblamed) = each((180, 1, 0), (181, 0, 1))
  report = assessed(audited_group(on("09-07") - age, 1))
  expect report.decision.tally.missed == 1
  expect report.inspectors[0].misses.size == blamed and report.unblamed_audits.size == unblamed
}

test "a day's audits of a farm that was never inspected are listed as one" {
  audits: List<Audit> = [
    audit("F1", on("10-19"), ["child-labour"]),
    audit("F1", on("09-07"), ["spray-records", "protective-gear"]),
    audit("F1", on("09-07"), ["river-buffer", "spray-records"]),
  ]
  expect assessed(Season { ..numbered_season(1), audits }).unblamed_audits
    == [at_f1(none, ["river-buffer", "spray-records"])]
}

test "an inspection on the audit's day takes the blame for what it missed, and hides nothing" {
  var season = audited_group(on("01-15"), 1)
  season.audits[0].lapses.push("river-buffer")
  season.inspections.push(inspection("F1", on("09-07"), "B", ["river-buffer"]))
  report = assessed(season)
  expect report.inspectors[1].misses.map(miss => miss.missed) == [["banned-pesticide"]]
  expect report.unblamed_audits == [at_f1(day(on("01-15")), ["river-buffer"])]
}
