import ../certification
import ./fixtures {
  audit, clean_year, dated, day, farm, inspection, lenient_scheme, on, season_of, waiting,
}
import ../season { Audit, Inspection }
import ./summaries { outcome, spans }

// A has the farms a and a2. A span looks back 10 days, and pesticide has a wait of 5.
fn spans_after(
  audits: List<Audit>,
  inspections: List<Inspection> = [],
  grace: Days = 0,
) -> List<Text> {
  var season = Season { ..season_of(3), audits, inspections }
  season.members[0].farms.push(farm("a2"))
  scheme = dated(lenient_scheme(), "pesticide", look_back_days: 10, wait_days: 5, grace_days: grace)
  spans(certification.assess(scheme, season))
}

test "without dated leaf, there's no list of spans" {
  season = Season { ..season_of(1), audits: [audit("a", on("02-19"), ["pesticide"])] }
  expect certification.assess(lenient_scheme(), season).suspensions is none
}

test "a warning suspends nobody" {
  expect spans_after([audit("a", on("02-19"), ["records"])]) == []
}

test "a span runs from the look-back to the wait after the first visit that closes it" {
  found = audit("a", on("02-19"), ["pesticide"])
  expect spans_after([audit("a", on("03-31")), audit("a", on("03-01")), found])
    == ["A 2026-02-09 2026-03-06 pesticide"]
  expect spans_after([found, audit("a", on("03-01"), ["pesticide"]), audit("a", on("03-31"))])
    == ["A 2026-02-09 2026-04-05 pesticide"]
  expect spans_after([found, audit("a", on("02-19")), audit("a2", on("03-01"))])
    == ["A 2026-02-09 2026-12-31 pesticide"]
}

test "only an earlier audit that found that farm free of that lapse limits the look-back" {
  found = inspection("a", on("02-19"), "ann", ["pesticide"])
  expect spans_after([audit("a", on("02-18"), ["records"]), audit("a", on("02-11"))], [found])
    == ["A 2026-02-19 2026-12-31 pesticide"]
  expect spans_after([audit("a", on("02-09"))], [found]) == ["A 2026-02-10 2026-12-31 pesticide"]
  expect spans_after(
    [audit("a", on("02-08")), audit("a", on("02-19")), audit("a2", on("02-14"))],
    [found],
  ) == ["A 2026-02-09 2026-12-31 pesticide"]
  expect spans_after([], [inspection("a", on("02-14"), "ann"), found])
    == ["A 2026-02-09 2026-12-31 pesticide"]
}

test "no inspection shortens the auditor's span" {
  expect spans_after(
    [audit("a", on("02-19"), ["pesticide"])],
    [inspection("a", on(each("02-14", "02-19", "02-24")), "ann")],
  ) == ["A 2026-02-09 2026-12-31 pesticide"]
}

test "an unreliable inspector's finding starts a span, and their visit ends none" {
  visits = [
    inspection("a", on("02-19"), "ben", ["pesticide"]),
    inspection("a", on("03-01"), "ben"),
    inspection("b", on("01-01"), "ben"),
    inspection("c", on("01-01"), "ben"),
  ]
  misses = [audit("b", on("01-02"), ["records"]), audit("c", on("01-02"), ["records"])]
  expect spans_after([], visits) == ["A 2026-02-09 2026-03-06 pesticide"]
  expect spans_after(misses, visits) == ["A 2026-02-09 2026-12-31 pesticide"]
  expect spans_after(misses, visits + [inspection("a", on("03-11"), "ann")])
    == ["A 2026-02-09 2026-03-16 pesticide"]
  expect spans_after(misses + [audit("a", on("03-21"))], visits)
    == ["A 2026-02-09 2026-03-26 pesticide"]
}

test "a lapse that fails the group runs to the season's end" {
  expect spans_after([audit("a", on("02-19"), ["child-labour"]), audit("a", on("03-01"))])
    == ["A 2026-02-09 2026-12-31 child-labour"]
}

test "spans are cut to the season, however many days the scheme gives" {
  days = each(365, 9_999_999, Int.max_value())
  season = Season {
    ..season_of(1),
    audits: [audit("a", on("02-19"), ["pesticide"]), audit("a", on("03-01"))],
  }

  looking_back = dated(lenient_scheme(), "pesticide", look_back_days: days)
  expect spans(certification.assess(looking_back, season)) == ["A 2026-01-01 2026-03-01 pesticide"]

  held_back = dated(lenient_scheme(), "pesticide", look_back_days: 0, wait_days: days)
  expect spans(certification.assess(held_back, season)) == ["A 2026-02-19 2026-12-31 pesticide"]
}

test "a member's spans are joined across their farms, unless a day lies between" {
  first = [audit("a2", on("02-19"), ["pesticide"]), audit("a2", on("03-01"))]
  expect spans_after(first + [audit("a", on("03-17"), ["child-labour"])])
    == ["A 2026-02-09 2026-12-31 pesticide child-labour"]
  expect spans_after(first + [audit("a", on("03-18"), ["child-labour"])])
    == ["A 2026-02-09 2026-03-06 pesticide", "A 2026-03-08 2026-12-31 child-labour"]
  expect spans_after(first + [audit("a", on("01-20"), ["child-labour"])])
    == ["A 2026-01-10 2026-12-31 pesticide child-labour"]
  expect spans_after([audit("b", on("01-20"), ["pesticide"])] + first)
    == ["A 2026-02-09 2026-03-06 pesticide", "B 2026-01-10 2026-12-31 pesticide"]
}

test "an inspector's findings make spans, which are joined if no day lies between" {
  var season = clean_year()
  season.inspections[3].lapses = ["river-buffer"]
  season.inspections.push(inspection("F4", on("06-20"), "B"))
  one = certification.assess(waiting(), season)
  expect spans(one) == ["M4 2026-04-04 2026-06-20 river-buffer"]
  expect outcome(one, "M4") == "good 4500.00 of 6000.00"

  season.inspections += [
    inspection("F4", on("07-21"), "B", ["banned-pesticide"]),
    inspection("F4", on("08-01"), "B"),
  ]
  joined = certification.assess(waiting(), season)
  expect spans(joined) == ["M4 2026-04-04 2026-08-15 river-buffer banned-pesticide"]
  expect outcome(joined, "M4") == "good 3500.00 of 6000.00"

  season.inspections[6].date = day(on("07-22"))
  expect spans(certification.assess(waiting(), season))
    == ["M4 2026-04-04 2026-06-20 river-buffer", "M4 2026-06-22 2026-08-15 banned-pesticide"]
}

test "however long the grace, only a later visit to that farm forgives a finding" {
  grace = each(315, 9_999_999, Int.max_value())
  found = audit("a", on("02-19"), ["pesticide"])
  expect spans_after([audit("a", on("12-31")), found], [], grace) == []
  expect spans_after(
    [audit("a", on("01-30")), found, audit("a", on("02-19")), audit("a2", on("02-20"))],
    [],
    grace,
  ) == ["A 2026-02-09 2026-12-31 pesticide"]
  expect spans_after([audit("a", on("12-31"), ["pesticide"])], [], grace)
    == ["A 2026-12-21 2026-12-31 pesticide"]
}

test "a visit forgives nothing if any other found the lapse on its day" {
  visits = [inspection("a", on("02-19"), "ann", ["pesticide"]), inspection("a", on("02-21"), "ann")]
  expect spans_after([], visits, 3) == []
  expect spans_after([], visits + [inspection("a", on("02-21"), "ben", ["pesticide"])], 3)
    == ["A 2026-02-09 2026-12-31 pesticide"]
  expect spans_after([audit("a", on("02-21"), ["pesticide"])], visits, 3)
    == ["A 2026-02-09 2026-12-31 pesticide"]
}
