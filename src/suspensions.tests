import ../certification
import ./fixtures { audit, dated, day, farm, inspection, lenient_scheme, season_of }
import ../season { Audit, Inspection }

fn day_of_season(date: Date) -> Int { time.days_between(day(0), date) }

fn listed(scheme: Scheme, season: Season) -> Text {
  spans = certification.assess(scheme, season).suspensions else panic("the scheme has dated leaf")
  spans
    .map(span => {
      "{span.member} {day_of_season(span.from)}-{day_of_season(span.to)} {span.lapses.join("+")}"
    })
    .join(", ")
}

// A has the farms a and a2. A span looks back 10 days, and pesticide has a wait of 5.
fn spans(audits: List<Audit>, inspections: List<Inspection> = [], grace_days: Days = 0) -> Text {
  var season = Season { ..season_of(3), audits, inspections }
  season.members[0].farms.push(farm("a2"))
  listed(
    dated(lenient_scheme(), "pesticide", look_back_days: 10, wait_days: 5, grace_days: grace_days),
    season,
  )
}

test "without dated leaf, there's no list of spans" {
  season = Season { ..season_of(1), audits: [audit("a", 50, ["pesticide"])] }
  expect certification.assess(lenient_scheme(), season).suspensions is none
}

test "a warning suspends nobody" { expect spans([audit("a", 50, ["records"])]) == "" }

test "a span runs from the look-back to the wait after the first visit that closes it" {
  found = audit("a", 50, ["pesticide"])
  expect spans([audit("a", 90), audit("a", 60), found]) == "A 40-65 pesticide"
  expect spans([found, audit("a", 60, ["pesticide"]), audit("a", 90)]) == "A 40-95 pesticide"
  expect spans([found, audit("a", 50), audit("a2", 60)]) == "A 40-365 pesticide"
}

test "only an earlier audit that found that farm free of that lapse limits the look-back" {
  found = inspection("a", 50, "ann", ["pesticide"])
  expect spans([audit("a", 49, ["records"]), audit("a", 42)], [found]) == "A 50-365 pesticide"
  expect spans([audit("a", 40)], [found]) == "A 41-365 pesticide"
  expect spans([audit("a", 39), audit("a", 50), audit("a2", 45)], [found]) == "A 40-365 pesticide"
  expect spans([], [inspection("a", 45, "ann"), found]) == "A 40-365 pesticide"
}

test "no inspection shortens the auditor's span" {
  expect spans([audit("a", 50, ["pesticide"])], [inspection("a", each(45, 50, 55), "ann")])
    == "A 40-365 pesticide"
}

test "an unreliable inspector's finding starts a span, and their visit ends none" {
  visits = [
    inspection("a", 50, "ben", ["pesticide"]),
    inspection("a", 60, "ben"),
    inspection("b", 1, "ben"),
    inspection("c", 1, "ben"),
  ]
  misses = [audit("b", 2, ["records"]), audit("c", 2, ["records"])]
  expect spans([], visits) == "A 40-65 pesticide"
  expect spans(misses, visits) == "A 40-365 pesticide"
  expect spans(misses, visits + [inspection("a", 70, "ann")]) == "A 40-75 pesticide"
  expect spans(misses + [audit("a", 80)], visits) == "A 40-85 pesticide"
}

test "a lapse that fails the group runs to the season's end" {
  expect spans([audit("a", 50, ["child-labour"]), audit("a", 60)]) == "A 40-365 child-labour"
}

test "spans are cut to the season, however many days the scheme gives" {
  days = each(365, 9_999_999, Int.max_value())
  season = Season { ..season_of(1), audits: [audit("a", 50, ["pesticide"]), audit("a", 60)] }
  expect listed(dated(lenient_scheme(), "pesticide", look_back_days: days), season)
    == "A 1-60 pesticide"
  expect listed(dated(lenient_scheme(), "pesticide", look_back_days: 0, wait_days: days), season)
    == "A 50-365 pesticide"
}

test "a member's spans are joined across their farms, unless a day lies between" {
  first = [audit("a2", 50, ["pesticide"]), audit("a2", 60)]
  expect spans(first + [audit("a", 76, ["child-labour"])]) == "A 40-365 pesticide+child-labour"
  expect spans(first + [audit("a", 77, ["child-labour"])])
    == "A 40-65 pesticide, A 67-365 child-labour"
  expect spans(first + [audit("a", 20, ["child-labour"])]) == "A 10-365 pesticide+child-labour"
  expect spans([audit("b", 20, ["pesticide"])] + first) == "A 40-65 pesticide, B 10-365 pesticide"
}

test "however long the grace, only a later visit to that farm forgives a finding" {
  grace = each(315, 9_999_999, Int.max_value())
  found = audit("a", 50, ["pesticide"])
  expect spans([audit("a", 365), found], [], grace) == ""
  expect spans([audit("a", 30), found, audit("a", 50), audit("a2", 51)], [], grace)
    == "A 40-365 pesticide"
  expect spans([audit("a", 365, ["pesticide"])], [], grace) == "A 355-365 pesticide"
}

test "a visit forgives nothing if any other found the lapse on its day" {
  visits = [inspection("a", 50, "ann", ["pesticide"]), inspection("a", 52, "ann")]
  expect spans([], visits, 3) == ""
  expect spans([], visits + [inspection("a", 52, "ben", ["pesticide"])], 3) == "A 40-365 pesticide"
  expect spans([audit("a", 52, ["pesticide"])], visits, 3) == "A 40-365 pesticide"
}
