// Refuses a scheme and records that don't fit together. A misspelled id or a mistyped year would
// otherwise hide a lapse or shrink the sample, with nothing to show for it.
import time { Date, epoch_day }
import ../scheme { Criterion, Days, Id, Scheme, spell_out }
import ../season { Audit, Farm, Inspection, Kg, Season }

// `at` says which record is wrong, as in "audits[3]".
pub data Problem { at: Text, reason: Reason }

pub type Reason =
  | no_members
  | repeated_id(Text)
  | stray_spaces(Text, Text)  // an id, and the earlier one that it looks like
  | unknown_id(Text)
  | outside_season(Date)
  | too_much_leaf
  | wait_without_dated_leaf
  | wait_without_suspension
  | grace_without_dated_leaf
  | grace_without_suspension

Problem is Shown {
  fn text(self) -> Text {
    match @reason {
      :no_members => "{@at}: the group has no members"
      :repeated_id(id) => "{@at}: \"{id}\" is listed twice"
      :stray_spaces(id, earlier) => "{@at}: \"{spell_out(id)}\" differs from "
        + "\"{spell_out(earlier)}\" only by spaces at the start or end"
      :unknown_id(id) => "{@at}: \"{spell_out(id)}\" isn't listed"
      :outside_season(date) => "{@at}: {date} is outside the season"
      :too_much_leaf => "{@at}: the kilograms are too many to add up"
      :wait_without_dated_leaf => "{@at}: a wait needs the scheme to have dated_leaf"
      :wait_without_suspension => "{@at}: only a criterion that suspends can have a wait"
      :grace_without_dated_leaf => "{@at}: a grace needs the scheme to have dated_leaf"
      :grace_without_suspension => "{@at}: only a criterion that suspends can have a grace"
    }
  }
}

// What a reader sees of an id, since spaces at either end don't show.
spec fn as_read(id: Text) -> Str {
  opaque
  id.trim_chars(" ")
}

// A farm that was registered twice would count twice toward the sample.
pub spec fn has_distinct_ids(farms: [Farm]) -> Bool {
  every j in 0..farms.size {
    every i in 0..j { as_read(farms[i].id) != as_read(farms[j].id) }
  }
}

pub spec fn is_consistent(scheme: Scheme, season: Season) -> Bool {
  scheme.criteria.all_distinct(criterion => as_read(criterion.id))
    and scheme.criteria.all(criterion => may_have(scheme, criterion, criterion.wait_days))
    and scheme.criteria.all(criterion => may_have(scheme, criterion, criterion.grace_days))
    and scheme.kinds.all_distinct(kind => as_read(kind.id))
    and season.inspectors.all_distinct(id => as_read(id))
    and is_register_sound(season)
    and season.register().all(farm => {
      farm.kinds.all(id => scheme.kinds.any(kind => kind.id == id))
    })
    and season.inspections.all(visit => is_inspection_sound(scheme, season, visit))
    and season.audits.all(visit => is_audit_sound(scheme, season, visit))
    and are_deliveries_sound(season)
}

// Whether the criterion may have a wait or a grace of this many days.
spec fn may_have(scheme: Scheme, criterion: Criterion, days: Int) -> Bool {
  days == 0 or (scheme.dated_leaf is not none and criterion.consequence is :suspends)
}

spec fn is_register_sound(season: Season) -> Bool {
  season.members.size > 0
    and season.members.all_distinct(member => as_read(member.id))
    and has_distinct_ids(season.register())
}

spec fn is_inspection_sound(scheme: Scheme, season: Season, visit: Inspection) -> Bool {
  season.inspectors.has(visit.inspector)
    and is_visit_sound(scheme, season, visit.farm, visit.date, visit.lapses)
}

spec fn is_audit_sound(scheme: Scheme, season: Season, visit: Audit) -> Bool {
  is_visit_sound(scheme, season, visit.farm, visit.date, visit.lapses)
}

spec fn is_visit_sound(scheme: Scheme, season: Season, at: Id, date: Date, lapses: [Id]) -> Bool {
  season.register().any(farm => farm.id == at)
    and season.from <= date <= season.to
    and lapses.all(id => scheme.criteria.any(criterion => criterion.id == id))
}

spec fn are_deliveries_sound(season: Season) -> Bool {
  season.deliveries.all(delivery => season.from <= delivery.date <= season.to)
    and season.deliveries.sum(delivery => delivery.kg.units) <= Int.max_value()
}

// Fails with the first problem that it finds.
pub fn check(scheme: Scheme, season: Season) fails Problem {
  claim succeeds == is_consistent(scheme, season)

  criteria = distinct(scheme.criteria.map(criterion => criterion.id), "criteria")
  check_period(scheme, :wait)
  check_period(scheme, :grace)
  kinds = distinct(scheme.kinds.map(kind => kind.id), "kinds")
  inspectors = distinct(season.inspectors, "inspectors")
  farms = check_register(season, kinds)

  prove every id: Text {
    criteria.has(id) == scheme.criteria.any(criterion => criterion.id == id)
  }

  for i, inspection in season.inspections {
    invariant season.inspections[..i].all(visit => is_inspection_sound(scheme, season, visit))

    check_listed(farms, inspection.farm, "inspections[{i}].farm")
    check_listed(inspectors, inspection.inspector, "inspections[{i}].inspector")
    check_date(season, inspection.date, "inspections[{i}].date")
    for lapse in inspection.lapses { check_listed(criteria, lapse, "inspections[{i}].lapses") }
  }

  for i, audit in season.audits {
    invariant season.audits[..i].all(visit => is_audit_sound(scheme, season, visit))

    check_listed(farms, audit.farm, "audits[{i}].farm")
    check_date(season, audit.date, "audits[{i}].date")
    for lapse in audit.lapses { check_listed(criteria, lapse, "audits[{i}].lapses") }
  }

  check_deliveries(season)
}

// The two numbers of days that a criterion can have, and why each can be refused.
table Period | field: Str   | without_dated_leaf: Reason | without_suspension: Reason {
  wait       | "wait_days"  | :wait_without_dated_leaf   | :wait_without_suspension
  grace      | "grace_days" | :grace_without_dated_leaf  | :grace_without_suspension
}

fn Period.days(self, criterion: Criterion) -> Days {
  match self {
    :wait => criterion.wait_days
    :grace => criterion.grace_days
  }
}

// A wait that had no effect would certify leaf that the scheme's author meant to hold back, and
// such a grace would promise members time that they don't get.
fn check_period(scheme: Scheme, period: Period) {
  claim succeeds
    == scheme.criteria.all(criterion => may_have(scheme, criterion, period.days(criterion)))

  for i, criterion in scheme.criteria {
    if period.days(criterion) == 0 { continue }
    at = "criteria[{i}].{period.field}"
    if scheme.dated_leaf is none { fail Problem { at, reason: period.without_dated_leaf } }
    if criterion.consequence is not :suspends {
      fail Problem { at, reason: period.without_suspension }
    }
  }
}

// Returns the farms' ids.
fn check_register(season: Season, kinds: Set<Text>) -> Set<Text> {
  claim succeeds
    == (is_register_sound(season)
      and season.register().all(farm => farm.kinds.all(id => kinds.has(id))))
  claim if succeeds {
    every id: Text {
      result.has(id) == season.register().any(farm => farm.id == id)
    }
  }

  if season.members.is_empty() { fail Problem { at: "members", reason: :no_members } }
  _ = distinct(season.members.map(member => member.id), "members")

  var so_far = IdsSoFar {}
  for i, member in season.members {
    spec earlier = season.members[..i].flat_map(other => other.farms)

    invariant is_registered(earlier, so_far, kinds)

    prove season.register()
      == earlier + member.farms + season.members[i + 1..].flat_map(other => other.farms)

    for j, farm in member.farms {
      invariant is_registered(earlier + member.farms[..j], so_far, kinds)

      prove season.register()[earlier.size + j] == farm

      at = "members[{i}].farms[{j}]"
      if so_far.add(farm.id) is some(reason) { fail Problem { at, reason } }
      for kind in farm.kinds { check_listed(kinds, kind, "{at}.kinds") }
    }
  }

  so_far.ids
}

// These farms have passed, and `so_far` has just their ids.
spec fn is_registered(farms: [Farm], so_far: IdsSoFar, kinds: Set<Text>) -> Bool {
  has_distinct_ids(farms)
    and farms.all(farm => farm.kinds.all(id => kinds.has(id)))
    and so_far.is_of(farms.map(farm => farm.id))
}

// A delivery may name a farm that isn't listed. That leaf did arrive, and has to be accounted for.
fn check_deliveries(season: Season) {
  claim succeeds == are_deliveries_sound(season)

  var total: Kg = 0
  for i, delivery in season.deliveries {
    check_date(season, delivery.date, "deliveries[{i}].date")
    total = total.checked_add(delivery.kg)
      else fail Problem { at: "deliveries[{i}].kg", reason: :too_much_leaf }
  }
}

fn distinct(ids: [Id], list_name: Str) -> Set<Text> {
  claim succeeds == ids.all_distinct(id => as_read(id))
  claim if succeeds {
    every id: Text { result.has(id) == ids.any(other => other == id) }
  }

  var so_far = IdsSoFar {}
  so_far.ids.reserve(ids.size)
  for i, id in ids {
    invariant ids[..i].all_distinct(done => as_read(done)) and so_far.is_of(ids[..i])

    if so_far.add(id) is some(reason) { fail Problem { at: "{list_name}[{i}]", reason } }
  }

  so_far.ids
}

// One list's ids. `spellings` has each under what's left of it without the spaces at its ends.
type IdsSoFar { ids: Set<Text> = Set(), spellings: Map<Text, Text> = Map() }

spec fn IdsSoFar.is_of(self, listed: [Id]) -> Bool {
  every id: Text { @ids.has(id) == listed.any(other => other == id) } and every seen: Text {
    @spellings.has(seen) == listed.any(id => as_read(id) == seen)
  }
}

// Returns why this id can't join the others, if it can't.
fn IdsSoFar.add(edit self, id: Id) -> Reason? {
  claim (result is none) == not (old @spellings).has(as_read(id))
  claim if result is none {
    every other: Text { @ids.has(other) == ((old @ids).has(other) or other == id) }
  }

  claim every seen: Text {
    @spellings.has(seen) == ((old @spellings).has(seen) or seen == as_read(id))
  }

  trimmed = id.trim_chars(" ")
  if @spellings.get(trimmed) is some(earlier) {
    return if earlier == id { :repeated_id(id) } else { :stray_spaces(id, earlier) }
  }

  @spellings[trimmed] = id
  @ids.add(id)
  none
}

fn check_listed(ids: Set<Text>, id: Str, at: Str) {
  if not ids.has(id) { fail Problem { at, reason: :unknown_id(id) } }
}

fn check_date(season: Season, date: Date, at: Str) {
  if date < season.from or date > season.to { fail Problem { at, reason: :outside_season(date) } }
}

// The same as `is_consistent` says of dates, in numbered days.
pub proof fn records_are_in_season(scheme: Scheme, season: Season) {
  require is_consistent(scheme, season)

  spec first = epoch_day(season.from)
  spec last = epoch_day(season.to)

  claim first <= last
  claim every audit in season.audits { first <= epoch_day(audit.date) <= last }
  claim every visit in season.inspections { first <= epoch_day(visit.date) <= last }
  claim every delivery in season.deliveries { first <= epoch_day(delivery.date) <= last }
}
