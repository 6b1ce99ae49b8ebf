// Refuses a scheme and records that don't fit together. A misspelled id or a mistyped year would
// otherwise hide a lapse or shrink the sample, with nothing to show for it.
import time { Date }
import ./scheme { Id, Scheme }
import ./season { Farm, Kg, Season }

// `at` says which record is wrong, as in "audits[3]".
pub data Problem { at: Text, reason: Reason }

pub type Reason =
  | no_members
  | repeated_id(Text)
  | unknown_id(Text)
  | outside_season(Date)
  | too_much_leaf

Problem is Shown {
  fn text(self) -> Text {
    match @reason {
      :no_members => "{@at}: the group has no members"
      :repeated_id(id) => "{@at}: \"{id}\" is listed twice"
      :unknown_id(id) => "{@at}: \"{id}\" isn't listed"
      :outside_season(date) => "{@at}: {date} is outside the season"
      :too_much_leaf => "{@at}: the kilograms are too many to add up"
    }
  }
}

// A farm that was registered twice would count twice toward the sample.
pub spec fn has_distinct_ids(farms: [Farm]) -> Bool {
  every j in 0..farms.size {
    every i in 0..j { farms[i].id != farms[j].id }
  }
}

// Fails with the first problem that it finds.
pub fn check(scheme: Scheme, season: Season) fails Problem {
  claim if succeeds { has_distinct_ids(season.farms()) }

  criteria = distinct(scheme.criteria.map(criterion => criterion.id), "criteria")
  kinds = distinct(scheme.kinds.map(kind => kind.id), "kinds")
  inspectors = distinct(season.inspectors, "inspectors")
  farms = check_register(season, kinds)

  for i, inspection in season.inspections {
    check_listed(farms, inspection.farm, "inspections[{i}].farm")
    check_listed(inspectors, inspection.inspector, "inspections[{i}].inspector")
    check_date(season, inspection.date, "inspections[{i}].date")
    for lapse in inspection.lapses { check_listed(criteria, lapse, "inspections[{i}].lapses") }
  }

  for i, audit in season.audits {
    check_listed(farms, audit.farm, "audits[{i}].farm")
    check_date(season, audit.date, "audits[{i}].date")
    for lapse in audit.lapses { check_listed(criteria, lapse, "audits[{i}].lapses") }
  }

  check_deliveries(season)
}

// Returns the farms' ids.
fn check_register(season: Season, kinds: Set<Text>) -> Set<Text> {
  claim if succeeds { has_distinct_ids(season.farms()) }

  if season.members.is_empty() { fail Problem { at: "members", reason: :no_members } }
  _ = distinct(season.members.map(member => member.id), "members")

  var farms = Set<Text>()
  for i, member in season.members {
    spec earlier = season.members[..i].flat_map(other => other.farms)

    invariant has_distinct_ids(earlier) and earlier.all(farm => farms.has(farm.id))

    for j, farm in member.farms {
      invariant has_distinct_ids(earlier + member.farms[..j])
      invariant (earlier + member.farms[..j]).all(done => farms.has(done.id))

      at = "members[{i}].farms[{j}]"
      if not farms.add(farm.id) { fail Problem { at, reason: :repeated_id(farm.id) } }
      for kind in farm.kinds { check_listed(kinds, kind, "{at}.kinds") }
    }
  }

  farms
}

// A delivery may name a farm that isn't listed. That leaf did arrive, and has to be accounted for.
fn check_deliveries(season: Season) {
  var total: Kg = 0
  for i, delivery in season.deliveries {
    check_date(season, delivery.date, "deliveries[{i}].date")
    total = total.checked_add(delivery.kg)
      else fail Problem { at: "deliveries[{i}].kg", reason: :too_much_leaf }
  }
}

fn distinct(ids: [Id], list_name: Str) -> Set<Text> {
  var seen = Set<Text>()
  for i, id in ids {
    if not seen.add(id) {
      fail Problem { at: "{list_name}[{i}]", reason: :repeated_id(id) }
    }
  }

  seen
}

fn check_listed(ids: Set<Text>, id: Str, at: Str) {
  if not ids.has(id) { fail Problem { at, reason: :unknown_id(id) } }
}

fn check_date(season: Season, date: Date, at: Str) {
  if date < season.from or date > season.to { fail Problem { at, reason: :outside_season(date) } }
}
