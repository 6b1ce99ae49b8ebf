import ../certification { Report }
import ./fixtures {
  audit, example_scheme, farm_ids, inspection, january_15, numbered_season, october_19, september_7,
  september_8,
}
import ../scheme { Id }
import ../season { Season }

// A passes all 100 farms on one day. On 7 September the auditor visits ten, and finds the lapse at
// the first few.
fn audited_group(inspected: Int, failed: Int, lapse: Id = "banned-pesticide") -> Season {
  var season = numbered_season(100)
  season.inspections = farm_ids(100).map(id => inspection(id, inspected, "A"))
  season.audits = farm_ids(10).map(id => audit(id, september_7))
  for edit visit in season.audits[..failed] { visit.lapses = [lapse] }
  season
}

fn assessed(season: Season) -> Report { certification.assess(example_scheme(), season) }

fn outcome(season: Season) -> Text {
  report = assessed(season)
  tally = report.decision.tally
  "{tally.missed} of {tally.audited}, {report.decision.verdict.name}, {report.leaf.certified} kg"
}

test "a group whose whole sample failed loses, however early or late it inspected" {
  season = audited_group(each(january_15, september_8), 10)
  expect outcome(season) == "10 of 10, loses, 0.00 kg"
  report = assessed(season)
  expect report.decision.grounds == [:missed]
  expect report.inspectors[0].members_compared == 0 and not report.inspectors[0].is_unreliable
}

test "lapses that nobody is blamed for are held to the limit, once the sample is complete" {
  expect outcome(audited_group(january_15, 6)) == "6 of 10, keeps, 188000.00 kg"
  expect outcome(audited_group(january_15, 7)) == "7 of 10, loses, 0.00 kg"

  var short = audited_group(january_15, 9)
  short.audits.truncate(9)
  expect outcome(short) == "9 of 9, undecided, 0.00 kg"
}

test "a lapse that the old inspection found too doesn't count" {
  var season = audited_group(january_15, 10)
  for edit visit in season.inspections[..10] { visit.lapses = ["banned-pesticide"] }
  expect outcome(season) == "0 of 10, keeps, 180000.00 kg"
}

test "a lapse that's never a miss doesn't count" {
  season = audited_group(each(january_15, september_8), 10, "protective-gear")
  expect outcome(season) == "0 of 10, keeps, 200000.00 kg"
}

test "a lapse that began after a clean audit doesn't count" {
  var season = audited_group(january_15, 0)
  season.audits.push(audit("F1", october_19, ["banned-pesticide"]))
  expect outcome(season) == "0 of 10, keeps, 198000.00 kg"
}

test "a member counts once, for a lapse that was nobody's miss and then an inspector's" {
  var season = audited_group(september_8, 1)
  season.audits.push(audit("F1", october_19, ["banned-pesticide"]))
  expect outcome(season) == "1 of 10, keeps, 198000.00 kg"
}
