import ./fixtures { audit, inspection, lenient_scheme, season_of }
import ./scheme { Quota, Scheme }
import ./season { Season }

// The example's whole report is compared in main.tests. These are the cases that it doesn't have.
fn has_line(printed: Str, words: Str) -> Bool {
  printed.lines().any(line => line.words().list().join(" ") == words)
}

test "an undecided report shows what the sample lacks" {
  var scheme = Scheme { ..lenient_scheme(), sample: Quota { at_least: 2 } }
  scheme.harvest.min_kg_per_hectare = 1
  printed = text(certification.assess(scheme, Season { ..season_of(3), audits: [audit("a", 1)] }))
  expect printed.starts_with("Undecided: ")
  expect has_line(printed, "All farms 3 2 1 1 short")
  expect has_line(printed, "ann 0 0 not checked by the auditor")
  expect has_line(printed, "B unverified 0.00 0.00 0.00 b: no trusted visit; b: harvest too small")
  expect has_line(printed, "b B auditor would complete the sample")
  expect has_line(printed, "b B inspector never inspected; harvest too small")
}

test "a lost certificate's report marks the reason" {
  season = Season {
    ..season_of(1),
    inspections: [inspection("a", 1, "ann")],
    audits: [audit("a", 2, ["child-labour"])],
  }

  printed = text(certification.assess(lenient_scheme(), season))
  expect printed.starts_with("The group loses its certificate.")
  expect has_line(printed, "Members with a lapse that fails the group 1 FAILS THE GROUP")
  expect has_line(printed, "Audited members with a missed lapse 1 of 1")
  expect has_line(printed, "ann 1 1 isolated misses")
}

test "a name can't forge a line of the report" {
  var season = Season { ..season_of(1), inspections: [inspection("a", 1, "ann")] }
  season.members[0].name = "x\nforged\n\u{1b}[2J"
  printed = text(certification.assess(lenient_scheme(), season))
  expect not has_line(printed, "forged") and not printed.contains("\u{1b}")
  expect printed.ends_with("\nNo farm needs another visit.\n")
}
