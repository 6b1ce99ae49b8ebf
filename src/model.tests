// Compares `assess` with a slow, plain reading of the rules, on small generated cooperatives. The
// model calls none of the library's code.
import time { Date }
import ./certification
import ./fixtures { audit, day, delivery, farm, inspection, lenient_scheme, season_of }
import ./inspectors { Comparison, Review }
import ./scheme { Criterion, Hundredths, Id, Kind, Limits, Percent, Quota, Scheme }
import ./season { Farm, Member, Season }

// There are few farms and days, so that visits often meet.
type Plot = a | a2 | b | c
type Inspector = ann | ben
type Day = Int where 1 <= it <= 4
type Quarters = Int where 0 <= it <= 4
type Few = Int where 0 <= it <= 2
type Threshold = Int where 2 <= it <= 3
type Weight = Hundredths where 0 <= it <= 1200

data Seen { records: Bool, gloves: Bool, pesticide: Bool }

type Event =
  | inspected(Plot, Day, Inspector, Seen)
  | audited(Plot, Day, Seen)
  | delivered(Plot?, Weight)
  | overlooked(Plot, Inspector)  // A miss takes two visits, and repeats would be rare without this.

data Rules {
  is_pesticide_fatal: Bool,
  sample_at_least: Few,
  has_square_root: Bool,
  new_share: Quarters,
  large_at_least: Few,
  compare_within_days: Few?,
  unreliable_at_members: Threshold,
  unreliable_inspectors: Few,
  missed: Quarters,
  uninspected: Quarters,
  overdelivering: Quarters,
}

fn percent(quarters: Quarters) -> Percent { Percent.units(quarters * 2500) }

fn scheme_with(rules: Rules) -> Scheme {
  var scheme = lenient_scheme()
  if rules.is_pesticide_fatal { scheme.criteria[2].consequence = :fails_group }
  scheme.sample = Quota { at_least: rules.sample_at_least, square_root: rules.has_square_root }
  scheme.kinds = [
    Kind { id: "new", sample: Quota { at_least: 0, percent: percent(rules.new_share) } },
    Kind { id: "large", from_hectares: 1, sample: Quota { at_least: rules.large_at_least } },
  ]
  scheme.harvest.min_kg_per_hectare = 1
  scheme.inspectors.compare_within_days = rules.compare_within_days.map(days => Size(days))
  scheme.inspectors.unreliable_at_members = rules.unreliable_at_members
  scheme.limits = Limits {
    unreliable_inspectors: rules.unreliable_inspectors,
    missed_percent: percent(4 - rules.missed),
    uninspected_percent: percent(4 - rules.uninspected),
    overdelivering_percent: percent(4 - rules.overdelivering),
  }

  scheme
}

fn lapses_in(seen: Seen) -> List<Id> {
  var lapses = List<Id>()
  if seen.records { lapses.push("records") }
  if seen.gloves { lapses.push("gloves") }
  if seen.pesticide { lapses.push("pesticide") }
  lapses
}

fn season_with(events: [Event]) -> Season {
  var season = season_of(3)
  season.members[0].farms.push(farm("a2", 0.25, ["new"]))
  season.members[1].farms[0].kinds = ["new"]
  season.members[2].farms[0].hectares = 0.5
  for event in events {
    match event {
      :inspected(plot, on, who, seen) =>
        season.inspections.push(inspection(plot.name, on, who.name, lapses_in(seen)))
      :audited(plot, on, seen) => season.audits.push(audit(plot.name, on, lapses_in(seen)))
      :delivered(plot, kg) => season.deliveries.push(delivery(plot?.name else "outsider", kg))
      :overlooked(plot, who) => {
        season.inspections.push(inspection(plot.name, 2, who.name))
        season.audits.push(audit(plot.name, 2, ["records"]))
      }
    }
  }

  season
}

data Model { scheme: Scheme, season: Season }

fn Model.is_audited(self, farm: Farm) -> Bool { @season.audits.any(visit => visit.farm == farm.id) }

fn Model.is_inspected(self, farm: Farm) -> Bool {
  @season.inspections.any(visit => visit.farm == farm.id)
}

fn Model.meets(self, quota: Quota, farms: [Farm]) -> Bool {
  n = farms.count(farm => @is_audited(farm))
  n == farms.size
    or (n >= quota.at_least
      and n * 10_000 >= farms.size * quota.percent.units
      and (n * n >= farms.size or not quota.square_root))
}

fn Model.is_sample_complete(self) -> Bool {
  farms = @season.members.flat_map(member => member.farms)
  @meets(@scheme.sample, farms)
    and @meets(@scheme.kinds[0].sample, farms.filter(farm => farm.id == "a2" or farm.id == "b"))
    and @meets(@scheme.kinds[1].sample, farms.filter(farm => farm.id == "a" or farm.id == "b"))
}

// The days on which anything happens, in order.
fn days() -> List<Date> { List.filled_by(4, i => day(i + 1)) }

// Whether an inspection on the first day is compared with an audit on the second.
fn Model.is_compared(self, farm: Farm, inspected: Date, audited: Date) -> Bool {
  audits = @season.audits.filter(visit => visit.farm == farm.id and visit.date >= inspected)
  inspections = @season.inspections.filter(visit => visit.farm == farm.id)
  wait = audited.day_number() - inspected.day_number()
  audits.any(visit => visit.date == audited)
    and audits.all(visit => visit.date >= audited)
    and inspections.all(visit => visit.date <= inspected or visit.date >= audited)
    and wait <= (@scheme.inspectors.compare_within_days else 999)
}

fn Model.is_overlooked(self, farm: Farm, lapse: Id, inspected: Date, audited: Date) -> Bool {
  @season.audits.any(visit => {
    visit.farm == farm.id and visit.date == audited and visit.lapses.has(lapse)
  })
    and not @season.inspections.any(visit => {
      visit.farm == farm.id and visit.date == inspected and visit.lapses.has(lapse)
    })
}

fn Model.comparisons(self, inspector: Id, member: Member) -> List<Comparison> {
  blamable: List<Id> = ["pesticide", "records"]
  var comparisons = List<Comparison>()
  for farm in member.farms {
    own = @season.inspections.filter(
      visit => visit.farm == farm.id and visit.inspector == inspector
    )
    for inspected in days().filter(date => own.any(visit => visit.date == date)) {
      audited = days().first_where(date => @is_compared(farm, inspected, date)) else continue
      missed = blamable.filter(lapse => @is_overlooked(farm, lapse, inspected, audited))
      comparisons.push(Comparison {
        member: member.id,
        farm: farm.id,
        inspector,
        inspected,
        audited,
        missed,
      })
    }
  }

  comparisons
}

fn Model.misses(self, inspector: Id, member: Member) -> List<Comparison> {
  @comparisons(inspector, member).filter(comparison => comparison.missed.size > 0)
}

fn Model.missed(self, inspector: Id, member: Member) -> Bool { @misses(inspector, member).size > 0 }

fn Model.is_unreliable(self, inspector: Id) -> Bool {
  @season.members.count(member => @missed(inspector, member))
    >= @scheme.inspectors.unreliable_at_members
}

fn Model.review(self, inspector: Id) -> Review {
  Review {
    inspector,
    members_compared: @season.members.count(member => @comparisons(inspector, member).size > 0),
    members_missed: @season.members.count(member => @missed(inspector, member)),
    is_unreliable: @is_unreliable(inspector),
    misses: @season.members.flat_map(member => @misses(inspector, member)),
  }
}

fn Model.trusted_days(self, farm: Farm) -> List<Date> {
  @season.audits.filter(visit => visit.farm == farm.id).map(visit => visit.date)
    + @season.inspections
      .filter(visit => visit.farm == farm.id and not @is_unreliable(visit.inspector))
      .map(visit => visit.date)
}

fn Model.is_open(self, farm: Farm, criterion: Criterion) -> Bool {
  audits = @season.audits.filter(visit => visit.farm == farm.id)
  is_fatal = criterion.consequence == :fails_group
  audits.any(visit => {
    visit.lapses.has(criterion.id) and (is_fatal or audits.all(other => other.date <= visit.date))
  })
    or @season.inspections.any(visit => {
      visit.farm == farm.id
        and visit.lapses.has(criterion.id)
        and (is_fatal or @trusted_days(farm).all(date => date <= visit.date))
    })
}

// These are in hundredths of a kilogram. A hectare gives from 1 to 1,000 kg.
fn Model.delivered(self, farm: Farm) -> Int {
  @season.deliveries.filter(load => load.farm == farm.id).sum(load => load.kg.units)
}

fn ceiling(farm: Farm) -> Int { farm.hectares.units * 10 }

fn Model.is_in_order(self, farm: Farm) -> Bool {
  farm.hectares.units / 100 <= @delivered(farm) <= ceiling(farm)
    and not @scheme.criteria.any(criterion => @is_open(farm, criterion))
}

fn Model.standing(self, member: Member) -> Str {
  if member.farms.any(farm => @is_open(farm, @scheme.criteria[2])) { return "suspended" }
  if member.farms.any(farm => @trusted_days(farm).is_empty()) { return "unverified" }
  if member.farms.all(farm => @is_in_order(farm)) { "good" } else { "warned" }
}

fn Model.verdict(self) -> Str {
  members = @season.members
  limits = @scheme.limits
  pesticide = @scheme.criteria[2]
  audited = members.count(member => member.farms.any(farm => @is_audited(farm)))
  missed = members.count(member => @missed("ann", member) or @missed("ben", member))
  uninspected = members.count(member => not member.farms.all(farm => @is_inspected(farm)))
  over = members.count(member => member.farms.any(farm => @delivered(farm) > ceiling(farm)))
  loses = (pesticide.consequence == :fails_group
      and members.any(member => @standing(member) == "suspended"))
    or @season.inspectors.count(inspector => @is_unreliable(inspector))
      > limits.unreliable_inspectors
    or (@is_sample_complete() and missed > audited * limits.missed_percent.units / 10_000)
    or uninspected > members.size * limits.uninspected_percent.units / 10_000
    or over > members.size * limits.overdelivering_percent.units / 10_000
  if loses { "loses" } else if @is_sample_complete() { "keeps" } else { "undecided" }
}

test "a report agrees with the model" (rules: Rules, events: List<Event>) {
  model = Model { scheme: scheme_with(rules), season: season_with(events) }
  report = certification.assess(model.scheme, model.season)
  expect report.decision.verdict.name == model.verdict()
  expect report.sample.is_complete() == model.is_sample_complete()
  expect report.inspectors == model.season.inspectors.map(inspector => model.review(inspector))

  var certified = 0
  for i, member in model.season.members {
    standing = model.standing(member)
    may_sell = model.verdict() == "keeps" and (standing == "good" or standing == "warned")
    allowed = if may_sell {
      member.farms.sum(farm => min(model.delivered(farm), ceiling(farm)))
    } else {
      0
    }

    certified += allowed
    expect report.members[i].standing.name == standing
    expect report.members[i].leaf.certified.units == allowed
    expect report.members[i].leaf.delivered.units == member.farms.sum(farm => model.delivered(farm))

    for farm in member.farms {
      is_settled = model.is_in_order(farm)
        and model.is_inspected(farm)
        and not model.trusted_days(farm).is_empty()
      expect is_settled
        == report.revisits.all(visit => visit.farm != farm.id or visit.reasons == [:sample])
    }
  }

  expect report.leaf.certified.units == certified
  expect report.leaf.uncertified.units
    == model.season.deliveries.sum(load => load.kg.units) - certified
}

test "auditing the suggested farms completes the sample" (rules: Rules, events: List<Event>) {
  var model = Model { scheme: scheme_with(rules), season: season_with(events) }
  picks = certification.assess(model.scheme, model.season).revisits
    .filter(visit => visit.reasons.has(:sample))
  expect picks.is_empty() == model.is_sample_complete()
  for pick in picks {
    expect model.season.audits.all(visit => visit.farm != pick.farm)
    model.season.audits.push(audit(pick.farm, 9))
  }

  expect model.is_sample_complete()
}

test "the order of the records changes nothing" (rules: Rules, events: List<Event>) {
  forward = certification.assess(scheme_with(rules), season_with(events))
  expect certification.assess(scheme_with(rules), season_with(events.reversed())) == forward
}

test "a visit that's recorded twice changes nothing" (rules: Rules, events: List<Event>) {
  once = certification.assess(scheme_with(rules), season_with(events))
  again = events.filter(event => event is not :delivered(_, _))
  expect certification.assess(scheme_with(rules), season_with(events + again)) == once
}
