import certification/scheme { Id, Quota, Scheme }
import certification/season { Season }
import ../fixtures { audit, delivery, farm, inspection, lenient_scheme, season_of }

// The example's whole report is compared in main.tests. These are the cases that it doesn't have.
fn has_line(printed: Str, words: Str) -> Bool {
  printed.lines().any(line => line.words().list().join(" ") == words)
}

test "an undecided report shows what the sample lacks" {
  var scheme = Scheme { ..lenient_scheme(), sample: Quota { at_least: 2 } }
  scheme.harvest.min_kg_per_hectare = 1
  printed = text(certification.assess(scheme, Season { ..season_of(3), audits: [audit("a", 1)] }))
  expect printed.starts_with("Undecided: ")
  expect has_line(printed, "All farms 3 2 1 1 short")
  expect has_line(printed, "ann 0 0 not checked by the auditor")
  expect has_line(printed, "B unverified 0.00 0.00 0.00 b: no trusted visit; b: harvest too small")
  expect has_line(printed, "b B auditor would complete the sample")
  expect has_line(printed, "b B inspector never inspected; harvest too small")
}

test "a lost certificate's report marks the reason" {
  season = Season {
    ..season_of(1),
    inspections: [inspection("a", 1, "ann")],
    audits: [audit("a", 2, ["child-labour"])],
  }

  printed = text(certification.assess(lenient_scheme(), season))
  expect printed.starts_with("The group loses its certificate.")
  expect has_line(printed, "Members with a lapse that fails the group 1 FAILS THE GROUP")
  expect has_line(printed, "Audited members with a missed lapse 1 of 1")
  expect has_line(printed, "ann 1 1 isolated misses")
}

test "each count is printed on its own line" {
  tally = Tally {
    members: 70,
    audited: 60,
    fatal_lapse: 1,
    missed: 2,
    uninspected: 3,
    overdelivering: 4,
    unreliable_inspectors: 5,
  }

  printed =
    decision_section(Decision { verdict: :loses, grounds: [:fatal_lapse, :uninspected], tally })
  expect has_line(printed, "Members with a lapse that fails the group 1 FAILS THE GROUP")
  expect has_line(printed, "Audited members with a missed lapse 2 of 60")
  expect has_line(printed, "Members with an uninspected farm 3 of 70 FAILS THE GROUP")
  expect has_line(printed, "Members with too large a harvest 4 of 70")
  expect has_line(printed, "Unreliable inspectors 5")

  overall = Coverage { farms: 9, required: 7, audited: 2 }
  expect has_line(sample_section(Sample { overall, kinds: [] }), "All farms 9 7 2 5 short")
}

test "every lapse of every farm is printed" {
  var season = season_of(1)
  season.members[0].farms.push(farm("a2"))
  season.inspections = [inspection("a", 1, "ann"), inspection("a2", 1, "ann", ["gloves"])]
  season.audits = [audit("a", 2, ["records", "pesticide"])]
  printed = text(certification.assess(lenient_scheme(), season))
  expect has_line(printed, "ann a 2026-01-01 2026-01-02 pesticide, records")
  expect has_line(printed, "A suspended 0.00 0.00 0.00 a: records; a: pesticide; a2: gloves")
  expect has_line(printed, "a2 A inspector open lapse")
}

test "a name can't forge a line of the report" {
  var season = Season { ..season_of(1), inspections: [inspection("a", 1, "ann")] }
  season.members[0].name = "x\nforged\n\u{1b}[2J"
  printed = text(certification.assess(lenient_scheme(), season))
  expect not has_line(printed, "forged") and not printed.contains("\u{1b}")
  expect printed.ends_with("\nNo farm needs another visit.\n")
}

type Place =
  | delivery_farm
  | audit_farm
  | audit_lapse
  | inspection_farm
  | inspection_lapse
  | inspector
  | kind

// How the report or the refusal writes the id, when it's put in this place and isn't listed.
fn as_shown(id: Id, place: Place) -> Text {
  var season = season_of(1)
  match place {
    :delivery_farm => season.deliveries = [delivery(id, 1)]
    :audit_farm => season.audits = [audit(id, 1)]
    :audit_lapse => season.audits = [audit("a", 1, [id])]
    :inspection_farm => season.inspections = [inspection(id, 1, "ann")]
    :inspection_lapse => season.inspections = [inspection("a", 1, "ann", [id])]
    :inspector => season.inspections = [inspection("a", 1, id)]
    :kind => season.members[0].farms[0].kinds = [id]
  }

  report = certification.assess(lenient_scheme(), season) catch problem {
    return between(problem.text(), `: "`, `" isn't listed`)
  }

  row = text(report).lines().first_where(line => line.starts_with("- ")) else panic("it has a row")
  between(row, "0.00         1.00  ", ": not in the register")
}

fn between(line: Str, start: Str, end: Str) -> Text {
  line.cut_text(start).1?.strip_suffix(end) else panic("the line names an id")
}

// The id that a reader would take this to be.
fn read_back(shown: Str) -> Text {
  (plain, rest) = shown.cut_text("<U+")
  (digits, after) = (rest else return plain).cut('>')
  code = digits.parse_digits(16) else panic("a code point is in hexadecimal")
  char = Char.of(u32(code)) else panic("a code point is a character's")
  "{plain}{char}{read_back(after else "")}"
}

// A space is drawn as none, so that it's common. Two characters are too few to spell "<U+", which
// is printable and so is left as it is.
type Stray = List<Char?> where it.size <= 2

test "any unlisted id is written so that all of it can be seen" (
  before: Stray,
  after: Stray,
  place: Place,
) {
  id: Id = (before + ['F'] + after).map(char => "{char else ' '}").join("")
  shown = as_shown(id, place)
  expect shown.bytes.all(byte => byte is ' '..='~') and shown.trim() == shown
  expect read_back(shown) == id
}
