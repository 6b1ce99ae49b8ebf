import ./fixtures {
  audit, criterion_of, day, delivery, farm, inspection, lenient_scheme, season_of,
}
import ../scheme { Criterion, DatedLeaf, Kind, Quota }
import ../season { Member }

fn complaint(season: Season, scheme: Scheme = lenient_scheme()) -> Text {
  check(scheme, season) catch problem { return problem.text() }
  "none"
}

test "records on the season's first and last days are accepted, and so is an outsider's leaf" {
  season = Season {
    ..season_of(1),
    inspections: [inspection("a", 1, "ann", ["records"])],
    audits: [audit("a", 365, ["pesticide"])],
    deliveries: [delivery("outsider", 5)],
  }

  expect complaint(season) == "none"
}

test "a group needs a member" {
  expect complaint(season_of(0)) == "members: the group has no members"
}

test "an id can't be listed twice" {
  one = season_of(1)
  expect complaint(Season { ..one, members: one.members + one.members })
    == `members[1]: "A" is listed twice`
  expect complaint(Season {
    ..one,
    members: one.members + [Member { id: "B", farms: [farm("a")] }],
  }) == `members[1].farms[0]: "a" is listed twice`

  expect complaint(Season { ..one, inspectors: ["ann", "ann"] })
    == `inspectors[1]: "ann" is listed twice`

  scheme = lenient_scheme()
  kind = Kind { id: "new", sample: Quota { at_least: 1 } }
  expect complaint(one, Scheme { ..scheme, criteria: scheme.criteria + scheme.criteria })
    == `criteria[4]: "records" is listed twice`
  expect complaint(one, Scheme { ..scheme, kinds: [kind, kind] })
    == `kinds[1]: "new" is listed twice`
}

type Roll = criteria | kinds | inspectors | members | farms
type Spaces = Int where 0 <= it <= 2
type Stem = Int where 0 <= it <= 5

// No two of these differ only by spaces at the start or end.
const stems: List<Text> = ["x", "X", "x y", "x  y", "x\t", "\u{a0}x"]

data Spelling { before: Spaces, stem: Stem, after: Spaces }
type Spellings = List<Spelling> where 1 <= it.size <= 5

fn Spelling.id(self) -> Id { " ".repeat(@before) + stems[@stem] + " ".repeat(@after) }

fn Spelling.shown(self) -> Text {
  "<U+0020>".repeat(@before) + spell_out(stems[@stem]) + "<U+0020>".repeat(@after)
}

// What's said of records that have these ids in that list.
fn complaint_about(roll: Roll, ids: List<Id>) -> Text {
  var scheme = lenient_scheme(), season = season_of(1)
  match roll {
    :criteria => scheme.criteria = ids.map(id => Criterion { id, consequence: :warns })
    :kinds => scheme.kinds = ids.map(id => Kind { id, sample: Quota { at_least: 0 } })
    :inspectors => season.inspectors = ids
    :members =>
      season.members = List.filled_by(ids.size, i => Member { id: ids[i], farms: [farm("F{i}")] })
    :farms =>
      season.members = List.filled_by(ids.size, i => Member { id: "M{i}", farms: [farm(ids[i])] })
  }

  complaint(season, scheme)
}

test "a list is refused at its first id that reads as an earlier one does, and not otherwise" (
  roll: Roll,
  spellings: Spellings,
) {
  said = complaint_about(roll, spellings.map(spelling => spelling.id()))
  for i, later in spellings {
    earlier = spellings[..i].first_where(other => other.stem == later.stem) else continue
    at = if roll is :farms { "members[{i}].farms[0]" } else { "{roll.name}[{i}]" }
    expect said
      == if later == earlier {
        "{at}: \"{later.id()}\" is listed twice"
      } else {
        "{at}: \"{later.shown()}\" differs from \"{earlier.shown()}\" only by spaces at the start or end"
      }

    return
  }

  expect said == "none"
}

test "a misspelled id is refused" {
  one = season_of(1)
  expect complaint(Season { ..one, inspections: [inspection("A", 1, "ann")] })
    == `inspections[0].farm: "A" isn't listed`
  expect complaint(Season { ..one, inspections: [inspection("a", 1, "Ann")] })
    == `inspections[0].inspector: "Ann" isn't listed`
  expect complaint(Season { ..one, inspections: [inspection("a", 1, "ann", ["record"])] })
    == `inspections[0].lapses: "record" isn't listed`
  expect complaint(Season { ..one, audits: [audit("b", 1)] }) == `audits[0].farm: "b" isn't listed`
  expect complaint(Season { ..one, audits: [audit("a", 1, ["records", "glove"])] })
    == `audits[0].lapses: "glove" isn't listed`
  expect complaint(Season { ..one, members: [Member { id: "A", farms: [farm("a", 1, ["nwe"])] }] })
    == `members[0].farms[0].kinds: "nwe" isn't listed`
}

test "a record from another season is refused" {
  one = season_of(1)
  on = each(0, 366, 900_000)
  outside = "[0].date: {day(on)} is outside the season"
  expect complaint(Season { ..one, inspections: [inspection("a", on, "ann")] })
    == "inspections{outside}"
  expect complaint(Season { ..one, audits: [audit("a", on)] }) == "audits{outside}"
  expect complaint(Season { ..one, deliveries: [delivery("a", 1, on)] }) == "deliveries{outside}"
}

test "weights that would overflow are refused" {
  huge = delivery("a", 50_000_000_000_000_000)
  expect complaint(Season { ..season_of(1), deliveries: [huge] }) == "none"
  expect complaint(Season { ..season_of(1), deliveries: [huge, huge] })
    == "deliveries[1].kg: the kilograms are too many to add up"
}

test "a wait needs dated leaf, and a criterion that suspends" {
  var scheme = lenient_scheme()
  criterion_of(edit scheme, "pesticide").wait_days = 1
  expect complaint(season_of(1), scheme)
    == "criteria[2].wait_days: a wait needs the scheme to have dated_leaf"

  scheme.dated_leaf = DatedLeaf { look_back_days: 0 }
  expect complaint(season_of(1), scheme) == "none"

  criterion_of(edit scheme, "pesticide").consequence = each(:warns, :fails_group)
  expect complaint(season_of(1), scheme)
    == "criteria[2].wait_days: only a criterion that suspends can have a wait"
}

test "a grace needs dated leaf, and a criterion that suspends" {
  var scheme = lenient_scheme()
  criterion_of(edit scheme, "pesticide").grace_days = 1
  expect complaint(season_of(1), scheme)
    == "criteria[2].grace_days: a grace needs the scheme to have dated_leaf"

  scheme.dated_leaf = DatedLeaf { look_back_days: 0 }
  expect complaint(season_of(1), scheme) == "none"

  criterion_of(edit scheme, "pesticide").consequence = each(:warns, :fails_group)
  expect complaint(season_of(1), scheme)
    == "criteria[2].grace_days: only a criterion that suspends can have a grace"
}
