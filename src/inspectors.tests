import ./dossiers
import ./fixtures { audit, day, farm, inspection, lenient_scheme, season_of }
import ../season { Audit, Member, Season }

// Returns the reviews of ann and ben. A has a second farm, a2.
fn reviews(
  inspections: List<Inspection>,
  audits: List<Audit>,
  scheme: Scheme = lenient_scheme(),
) -> List<Review> {
  var season = Season { ..season_of(3), inspections, audits }
  season.members[0].farms.push(farm("a2"))
  review_all(scheme, season.inspectors, dossiers.compile(season).members)
}

fn members_missed(inspections: List<Inspection>, audits: List<Audit>) -> List<Size> {
  reviews(inspections, audits).map(review => review.members_missed)
}

test "a miss is a lapse that the auditor found and the inspector didn't" {
  ann = reviews(
    [inspection("a", 1, "ann", ["records", "child-labour"]), inspection("b", 1, "ann")],
    [audit("a", 9, ["pesticide", "records", "pesticide", "gloves"]), audit("b", 9)],
  )[0]
  expect ann.members_compared == 2 and ann.members_missed == 1 and not ann.is_unreliable
  expect ann.misses == [
    Comparison {
      member: "A",
      farm: "a",
      inspector: "ann",
      inspected: day(1),
      audited: day(9),
      missed: ["pesticide"],
    },
  ]
}

test "misses with two members make one inspector unreliable, but not two" {
  audits: List<Audit> = [audit("a", 9, ["records"]), audit("b", 9, ["pesticide"])]
  same = reviews([inspection("a", 1, "ann"), inspection("b", 1, "ann")], audits)
  expect same.map(review => review.is_unreliable) == [true, false]
  different = reviews([inspection("a", 1, "ann"), inspection("b", 1, "ben")], audits)
  expect different.map(review => review.is_unreliable) == [false, false]
}

test "the scheme says how many members it takes" {
  var scheme = lenient_scheme()
  (threshold, missed, is_unreliable) =
    each((2, 3, true), (3, 2, false), (3, 3, true), (4, 3, false))
  scheme.inspectors.unreliable_at_members = threshold
  farms: List<Id> = ["a", "b", "c"]
  ann = reviews(
    farms.map(id => inspection(id, 1, "ann")),
    farms[..missed].map(id => audit(id, 9, ["records"])),
    scheme,
  )[0]
  expect ann.members_missed == missed and ann.is_unreliable == is_unreliable
}

test "one member counts once, however many lapses, visits and farms" {
  lapses: List<Id> = ["records", "pesticide"]
  ann = reviews(
    [inspection("a", 1, "ann"), inspection("a", 20, "ann"), inspection("a2", 1, "ann")],
    [audit("a", 9, lapses), audit("a", 30, lapses), audit("a2", 9, lapses)],
  )[0]
  expect ann.misses.size == 3 and ann.members_missed == 1 and not ann.is_unreliable
  expect ann.members_compared == 1
}

test "only the last inspection before the audit is compared with it" {
  found: List<Audit> = [audit("a", 9, ["records"])]
  expect members_missed([inspection("a", 8, "ben"), inspection("a", 1, "ann")], found) == [0, 1]
  expect members_missed([inspection("a", 10, "ann")], found) == [0, 0]
}

test "a lapse that began after a clean audit isn't a miss" {
  audits: List<Audit> = [audit("a", 20, ["records"]), audit("a", 9)]
  expect members_missed([inspection("a", 1, "ann")], audits) == [0, 0]
}

test "copying the auditor on the day doesn't cover up a miss" {
  inspections: List<Inspection> = [
    inspection("a", 1, "ann"),
    inspection("a", 9, "ben", ["records"]),
  ]
  expect members_missed(inspections, [audit("a", 9, ["records"])]) == [1, 0]
}

test "two inspectors on one day share their findings and their misses" {
  pair: List<Inspection> = [inspection("a", 1, "ann"), inspection("a", 1, "ben", ["records"])]
  expect members_missed(pair, [audit("a", 9, ["records"])]) == [0, 0]
  expect members_missed(pair, [audit("a", 9), audit("a", 9, ["pesticide"])]) == [1, 1]
}

test "the scheme can limit how old an inspection is compared" {
  var scheme = lenient_scheme()
  scheme.inspectors.compare_within_days = 30
  (audit_day, missed) = each((31, 1), (32, 0))
  ann = reviews([inspection("a", 1, "ann")], [audit("a", audit_day, ["records"])], scheme)[0]
  expect ann.members_missed == missed
}

test "misses are listed by date, and once even if an inspection was recorded twice" {
  later = inspection("a", 2, "ann")
  ann = reviews([later, inspection("a", 1, "ann"), later], [audit("a", 2, ["records"])])[0]
  expect ann.misses.map(miss => miss.inspected) == [day(1), day(2)]
}
