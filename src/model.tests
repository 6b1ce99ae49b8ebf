// Compares `assess` with a slow, plain reading of the rules, on small generated cooperatives. The
// model fills in the library's records, and calls none of its code.
import time { Date }
import ../certification {
  ForgivenFinding, LedgerReason, LedgerRow, MemberReport, Report, Suspension,
}
import ./dossiers { Outsider }
import ./fixtures {
  audit, criterion_of, day, delivery, farm, inspection, lenient_scheme, season_of,
}
import ./harvest { Yield }
import ./inspectors { Comparison, Review }
import ./lapses { Lapse, Visitor }
import ./leaf { Leaf }
import ./revisits { Revisit }
import ./sample { Coverage, KindCoverage, Sample }
import ../scheme { Criterion, DatedLeaf, Hundredths, Id, Kind, Limits, Percent, Quota, Scheme }
import ../season { Farm, Kg, Member, Season }
import ./standing { FarmFindings, Standing }
import ./unblamed { UnblamedAudit }
import ./verdict { Decision, Ground, Tally, Verdict }

// There are few farms and days, so that visits often meet.
type Plot = a | a2 | b | c
type Inspector = ann | ben
type Day = Int where 1 <= it <= 4
type Quarters = Int where 0 <= it <= 4
type Few = Int where 0 <= it <= 2
type Threshold = Int where 2 <= it <= 3
type Weight = Hundredths where 0 <= it <= 1200

data Seen { records: Bool, gloves: Bool, pesticide: Bool }

type Event =
  | inspected(Plot, Day, Inspector, Seen)
  | audited(Plot, Day, Seen)
  | delivered(Plot?, Weight)
  | overlooked(Plot, Inspector)  // A miss takes two visits, and repeats would be rare without this.

data Rules {
  is_pesticide_fatal: Bool,
  sample_at_least: Few,
  has_square_root: Bool,
  new_share: Quarters,
  large_at_least: Few,
  has_minimum_harvest: Bool,  // With one, most farms are in doubt for having delivered nothing.
  compare_within_days: Few?,
  unreliable_at_members: Threshold,
  unreliable_inspectors: Few,
  missed: Quarters,
  uninspected: Quarters,
  overdelivering: Quarters,
}

fn percent(quarters: Quarters) -> Percent { Percent.units(quarters * 2500) }

fn scheme_with(rules: Rules) -> Scheme {
  var scheme = lenient_scheme()
  if rules.is_pesticide_fatal {
    criterion_of(edit scheme, "pesticide").consequence = :fails_group
  }

  scheme.sample = Quota { at_least: rules.sample_at_least, square_root: rules.has_square_root }
  scheme.kinds = [
    Kind { id: "new", sample: Quota { at_least: 0, percent: percent(rules.new_share) } },
    Kind { id: "large", from_hectares: 1, sample: Quota { at_least: rules.large_at_least } },
  ]
  if rules.has_minimum_harvest { scheme.harvest.min_kg_per_hectare = 1 }
  scheme.inspectors.compare_within_days = rules.compare_within_days.map(days => Size(days))
  scheme.inspectors.unreliable_at_members = rules.unreliable_at_members
  scheme.limits = Limits {
    unreliable_inspectors: rules.unreliable_inspectors,
    missed_percent: percent(4 - rules.missed),
    uninspected_percent: percent(4 - rules.uninspected),
    overdelivering_percent: percent(4 - rules.overdelivering),
  }

  scheme
}

fn lapses_in(seen: Seen) -> List<Id> {
  var lapses = List<Id>()
  if seen.records { lapses.push("records") }
  if seen.gloves { lapses.push("gloves") }
  if seen.pesticide { lapses.push("pesticide") }
  lapses
}

fn season_with(events: [Event]) -> Season {
  var season = season_of(3)
  season.members[0].farms.push(farm("a2", 0.25, ["new"]))
  season.members[1].name = "Wanjiru"
  season.members[1].farms[0].kinds = ["new"]
  season.members[2].farms[0].hectares = 0.5
  for event in events {
    match event {
      :inspected(plot, on, who, seen) =>
        season.inspections.push(inspection(plot.name, on, who.name, lapses_in(seen)))
      :audited(plot, on, seen) => season.audits.push(audit(plot.name, on, lapses_in(seen)))
      :delivered(plot, kg) => season.deliveries.push(delivery(plot?.name else "outsider", kg))
      :overlooked(plot, who) => {
        season.inspections.push(inspection(plot.name, 2, who.name))
        season.audits.push(audit(plot.name, 2, ["records"]))
      }
    }
  }

  season
}

data Model { scheme: Scheme, season: Season, busy_days: Size = 4 }

fn Model.is_audited(self, farm: Farm) -> Bool { @season.audits.any(visit => visit.farm == farm.id) }

fn Model.is_inspected(self, farm: Farm) -> Bool {
  @season.inspections.any(visit => visit.farm == farm.id)
}

fn Model.farms(self) -> List<Farm> { @season.members.flat_map(member => member.farms) }

fn is_of_kind(farm: Farm, kind: Id) -> Bool {
  if kind == "new" { farm.kinds == ["new"] } else { farm.hectares == 1 }
}

fn meets(quota: Quota, visited: Int, farms: Int) -> Bool {
  visited >= quota.at_least
    and visited * 10_000 >= farms * quota.percent.units
    and (visited * visited >= farms or not quota.square_root)
}

fn Model.coverage(self, quota: Quota, farms: [Farm]) -> Coverage {
  var required = 0
  while required < farms.size and not meets(quota, required, farms.size) { required += 1 }
  Coverage { farms: farms.size, required, audited: farms.count(farm => @is_audited(farm)) }
}

fn Model.sample(self) -> Sample {
  kinds = @scheme.kinds.map(kind => KindCoverage {
    kind: kind.id,
    coverage: @coverage(kind.sample, @farms().filter(farm => is_of_kind(farm, kind.id))),
  })

  Sample { overall: @coverage(@scheme.sample, @farms()), kinds }
}

fn is_short(coverage: Coverage) -> Bool { coverage.audited < coverage.required }

fn Model.is_sample_complete(self) -> Bool {
  sample = @sample()
  not is_short(sample.overall) and not sample.kinds.any(kind => is_short(kind.coverage))
}

// The days on which anything happens, in order.
fn Model.days(self) -> List<Date> { List.filled_by(@busy_days, i => day(i + 1)) }

// Whether an inspection on the first day would be compared with an audit on the second, if it were
// recent enough.
fn Model.is_next(self, farm: Farm, inspected: Date, audited: Date) -> Bool {
  audits = @season.audits.filter(visit => visit.farm == farm.id and visit.date >= inspected)
  inspections = @season.inspections.filter(visit => visit.farm == farm.id)
  audits.any(visit => visit.date == audited)
    and audits.all(visit => visit.date >= audited)
    and inspections.all(visit => visit.date <= inspected or visit.date >= audited)
}

fn Model.is_compared(self, farm: Farm, inspected: Date, audited: Date) -> Bool {
  wait = audited.day_number() - inspected.day_number()
  @is_next(farm, inspected, audited) and wait <= (@scheme.inspectors.compare_within_days else 999)
}

const blamable: List<Id> = ["pesticide", "records"]

fn Model.is_overlooked(self, farm: Farm, lapse: Id, inspected: Date, audited: Date) -> Bool {
  @season.audits.any(visit => {
    visit.farm == farm.id and visit.date == audited and visit.lapses.has(lapse)
  })
    and not @season.inspections.any(visit => {
      visit.farm == farm.id and visit.date == inspected and visit.lapses.has(lapse)
    })
}

fn Model.comparisons(self, inspector: Id, member: Member) -> List<Comparison> {
  var comparisons = List<Comparison>()
  for farm in member.farms {
    own = @season.inspections.filter(
      visit => visit.farm == farm.id and visit.inspector == inspector
    )
    for inspected in @days().filter(date => own.any(visit => visit.date == date)) {
      audited = @days().first_where(date => @is_compared(farm, inspected, date)) else continue
      missed = blamable.filter(lapse => @is_overlooked(farm, lapse, inspected, audited))
      comparisons.push(Comparison {
        member: member.id,
        farm: farm.id,
        inspector,
        inspected,
        audited,
        missed,
      })
    }
  }

  comparisons
}

fn Model.misses(self, inspector: Id, member: Member) -> List<Comparison> {
  @comparisons(inspector, member).filter(comparison => comparison.missed.size > 0)
}

fn Model.missed(self, inspector: Id, member: Member) -> Bool { @misses(inspector, member).size > 0 }

fn Model.is_unreliable(self, inspector: Id) -> Bool {
  @season.members.count(member => @missed(inspector, member))
    >= @scheme.inspectors.unreliable_at_members
}

fn Model.review(self, inspector: Id) -> Review {
  Review {
    inspector,
    members_compared: @season.members.count(member => @comparisons(inspector, member).size > 0),
    members_missed: @season.members.count(member => @missed(inspector, member)),
    is_unreliable: @is_unreliable(inspector),
    misses: @season.members.flat_map(member => @misses(inspector, member)),
  }
}

// The lapses of the farm's first audit, if no inspection is dated on or before it.
fn Model.found_first(self, farm: Farm) -> List<Id> {
  audits = @season.audits.filter(visit => visit.farm == farm.id)
  first = audits.map(visit => visit.date).min() else return []
  if @season.inspections.any(visit => visit.farm == farm.id and visit.date <= first) { return [] }
  blamable.filter(lapse => audits.any(visit => visit.date == first and visit.lapses.has(lapse)))
}

fn Model.without_time_limit(self) -> Model {
  var unlimited = copy self
  unlimited.scheme.inspectors.compare_within_days = none
  unlimited
}

fn Model.all_misses(self, member: Member) -> List<Comparison> {
  @season.inspectors.flat_map(inspector => @misses(inspector, member))
}

fn Model.unblamed_audits(self, member: Member) -> List<UnblamedAudit> {
  (misses, would_be_misses) = (@all_misses(member), @without_time_limit().all_misses(member))
  var listed = List<UnblamedAudit>()
  for farm in member.farms {
    first = @season.audits.filter(visit => visit.farm == farm.id).map(visit => visit.date).min()
    for audited in @days() {
      var entry = UnblamedAudit {
        member: member.id,
        farm: farm.id,
        inspected: none,
        audited,
        lapses: [],
      }

      if first == audited { entry.lapses = @found_first(farm) }
      blamed = misses
        .filter(miss => miss.farm == farm.id and miss.audited == audited)
        .flat_map(miss => miss.missed)
      for miss in would_be_misses.filter(miss => miss.farm == farm.id and miss.audited == audited) {
        for lapse in miss.missed.filter(lapse => not blamed.has(lapse)) {
          entry.inspected = miss.inspected
          entry.lapses.push_unique(lapse)
        }
      }

      if entry.lapses.size > 0 { listed.push(entry) }
    }
  }

  listed
}

fn Model.members_missed(self) -> Int {
  unlimited = @without_time_limit()
  @season.members.count(member => {
    unlimited.all_misses(member).size > 0 or member.farms.any(farm => @found_first(farm).size > 0)
  })
}

fn Model.trusted_days(self, farm: Farm) -> List<Date> {
  @season.audits.filter(visit => visit.farm == farm.id).map(visit => visit.date)
    + @season.inspections
      .filter(visit => visit.farm == farm.id and not @is_unreliable(visit.inspector))
      .map(visit => visit.date)
}

// Whose finding of this lapse is still open, if anyone's is.
fn Model.finder(self, farm: Farm, criterion: Criterion) -> Visitor? {
  audits = @season.audits.filter(visit => visit.farm == farm.id)
  is_fatal = criterion.consequence == :fails_group
  for visit in audits.filter(visit => visit.lapses.has(criterion.id)) {
    if is_fatal or audits.all(other => other.date <= visit.date) { return :auditor }
  }

  for visit in @season.inspections {
    if visit.farm != farm.id or not visit.lapses.has(criterion.id) { continue }
    if is_fatal or @trusted_days(farm).all(date => date <= visit.date) { return :inspector }
  }

  none
}

fn Model.is_open(self, farm: Farm, criterion: Criterion) -> Bool {
  @finder(farm, criterion) is not none
}

// These are in hundredths of a kilogram. A hectare gives at most 1,000 kg.
fn Model.delivered(self, farm: Farm) -> Int {
  @season.deliveries.filter(load => load.farm == farm.id).sum(load => load.kg.units)
}

fn ceiling(farm: Farm) -> Int { farm.hectares.units * 10 }

fn Model.yield(self, farm: Farm) -> Yield {
  if @delivered(farm) > ceiling(farm) { return :too_high }
  least = farm.hectares.units * @scheme.harvest.min_kg_per_hectare / 100
  if @delivered(farm) < least { :too_low } else { :plausible }
}

fn Model.is_in_order(self, farm: Farm) -> Bool {
  @yield(farm) == :plausible and not @scheme.criteria.any(criterion => @is_open(farm, criterion))
}

fn Model.findings(self, farm: Farm) -> FarmFindings {
  open_lapses = @scheme.criteria.filter_map(criterion => {
    found_by = try @finder(farm, criterion)
    Lapse { criterion: criterion.id, consequence: criterion.consequence, found_by }
  })

  FarmFindings {
    farm,
    is_inspected: @is_inspected(farm),
    is_audited: @is_audited(farm),
    is_verified: not @trusted_days(farm).is_empty(),
    open_lapses,
    yield: @yield(farm),
    delivered: Kg.units(@delivered(farm)),
    plausible: Kg.units(min(@delivered(farm), ceiling(farm))),
  }
}

fn Model.standing(self, member: Member) -> Standing {
  serious = @scheme.criteria.filter(criterion => criterion.consequence != :warns)
  if member.farms.any(farm => serious.any(criterion => @is_open(farm, criterion))) {
    return :suspended
  }

  if member.farms.any(farm => @trusted_days(farm).is_empty()) { return :unverified }
  if member.farms.all(farm => @is_in_order(farm)) { :good } else { :warned }
}

fn Model.tally(self) -> Tally {
  members = @season.members
  pesticide = criterion_of(@scheme, "pesticide")
  is_fatal = pesticide.consequence == :fails_group
  Tally {
    members: members.size,
    audited: members.count(member => member.farms.any(farm => @is_audited(farm))),
    fatal_lapse: members.count(member => {
      is_fatal and member.farms.any(farm => @is_open(farm, pesticide))
    }),
    missed: @members_missed(),
    uninspected: members.count(member => not member.farms.all(farm => @is_inspected(farm))),
    overdelivering: members.count(member => member.farms.any(farm => @yield(farm) == :too_high)),
    unreliable_inspectors: @season.inspectors.count(inspector => @is_unreliable(inspector)),
  }
}

// The most members that a limit allows.
fn allowed(limit: Percent, members: Int) -> Int { members * limit.units / 10_000 }

fn Model.decision(self) -> Decision {
  (tally, limits, is_complete) = (@tally(), @scheme.limits, @is_sample_complete())
  var grounds = List<Ground>()
  if tally.fatal_lapse > 0 { grounds.push(:fatal_lapse) }
  if tally.unreliable_inspectors > limits.unreliable_inspectors {
    grounds.push(:unreliable_inspectors)
  }

  if is_complete and tally.missed > allowed(limits.missed_percent, tally.audited) {
    grounds.push(:missed)
  }

  if tally.uninspected > allowed(limits.uninspected_percent, tally.members) {
    grounds.push(:uninspected)
  }

  if tally.overdelivering > allowed(limits.overdelivering_percent, tally.members) {
    grounds.push(:overdelivering)
  }

  verdict: Verdict = if grounds.size > 0 {
    :loses
  } else if is_complete {
    :keeps
  } else {
    :undecided
  }

  Decision { verdict, grounds, tally }
}

// Whether that side's visits to the farm on that day found the lapse. It's none if they made none.
fn Model.found(self, by: Visitor, farm: Farm, criterion: Criterion, date: Date) -> Bool? {
  lists = match by {
    :auditor => @season.audits
      .filter(visit => visit.farm == farm.id and visit.date == date)
      .map(visit => visit.lapses)
    :inspector => @season.inspections
      .filter(visit => visit.farm == farm.id and visit.date == date)
      .map(visit => visit.lapses)
  }

  if lists.is_empty() { none } else { lists.any(lapses => lapses.has(criterion.id)) }
}

fn Model.closes(self, finder: Visitor, farm: Farm, criterion: Criterion, date: Date) -> Bool {
  if criterion.consequence == :fails_group { return false }
  if @found(:auditor, farm, criterion, date) is some(is_there) { return not is_there }
  finder == :inspector
    and @found(:inspector, farm, criterion, date) == false
    and @season.inspections.any(visit => {
      visit.farm == farm.id and visit.date == date and not @is_unreliable(visit.inspector)
    })
}

// Walks back from each finding that isn't forgiven and then forward, a day at a time.
fn Model.suspended_days(self, farm: Farm, criterion: Criterion) -> List<Date> {
  look_back = @scheme.dated_leaf?.look_back_days else return []
  if criterion.consequence == :warns { return [] }
  calendar = @season.from.through(@season.to)
  var suspended = List<Date>()
  for at, date in calendar {
    for finder in Visitor.all.filter(by => @found(by, farm, criterion, date) == true) {
      later = calendar[at + 1..]
      grace = later.first_items(criterion.grace_days)
      if grace.any(next => @closes(finder, farm, criterion, next)) { continue }

      for earlier in calendar[..at].last_items(look_back).reversed() {
        if @found(:auditor, farm, criterion, earlier) == false { break }
        suspended.push(earlier)
      }

      suspended.push(date)
      closed = later.find_where(next => @closes(finder, farm, criterion, next)) else later.size
      suspended.extend(later.first_items(closed + 1 + criterion.wait_days))
    }
  }

  suspended
}

fn Model.suspensions(self, member: Member) -> List<Suspension> {
  by_lapse = @scheme.criteria.map(criterion => {
    (criterion.id, member.farms.flat_map(farm => @suspended_days(farm, criterion)))
  })

  runs = @season.from.through(@season.to)
    .split_where(date => not by_lapse.any(((_, dates)) => dates.has(date)))
    .map(run => copy run)
  runs.filter(run => run.size > 0).map(run => Suspension {
    member: member.id,
    from: run[0],
    to: run[run.size - 1],
    lapses: by_lapse.filter(((_, dates)) => dates.any(date => run.has(date))).map(((id, _)) => id),
  })
}

fn Model.forgiven(self, member: Member) -> List<ForgivenFinding> {
  calendar = @season.from.through(@season.to)
  var listed = List<ForgivenFinding>()
  for farm in member.farms {
    for at, found in calendar {
      for criterion in @scheme.criteria {
        grace = calendar[at + 1..].first_items(criterion.grace_days)
        for found_by in [Visitor.auditor, :inspector] {
          if @found(found_by, farm, criterion, found) != true { continue }
          closed = grace.first_where(next => @closes(found_by, farm, criterion, next)) else continue
          listed.push(ForgivenFinding {
            member: member.id,
            farm: farm.id,
            lapse: criterion.id,
            found,
            found_by,
            closed,
          })
        }
      }
    }
  }

  listed
}

fn leaf_of(delivered: Int, certified: Int) -> Leaf {
  Leaf {
    delivered: Kg.units(delivered),
    certified: Kg.units(certified),
    uncertified: Kg.units(delivered - certified),
  }
}

fn Model.is_suspended_on(self, member: Member, date: Date) -> Bool {
  if @scheme.dated_leaf is none { return @standing(member) == :suspended }
  member.farms.any(
    farm => @scheme.criteria.any(criterion => @suspended_days(farm, criterion).has(date))
  )
}

// Why the member's leaf of that day would be uncertified, if any of it were.
fn Model.reason(self, member: Member, date: Date, verdict: Verdict) -> LedgerReason {
  if verdict != :keeps { return :group }
  if @is_suspended_on(member, date) { return :suspended }
  if member.farms.any(farm => @trusted_days(farm).is_empty()) { :unverified } else { :ceiling }
}

fn Model.member_row(self, member: Member, farm: Farm, date: Date, verdict: Verdict) -> LedgerRow? {
  loads = @season.deliveries.filter(load => load.farm == farm.id)
  if not loads.any(load => load.date == date) { return none }
  weight = loads.filter(load => load.date == date).sum(load => load.kg.units)
  so_far = loads.filter(load => load.date <= date).sum(load => load.kg.units)
  excess = (so_far - ceiling(farm)).clamp(0, weight)
  reason = @reason(member, date, verdict)
  certified = if reason == :ceiling { weight - excess } else { 0 }
  LedgerRow {
    date,
    member: member.id,
    farm: farm.id,
    leaf: leaf_of(weight, certified),
    reason: if certified == weight { none } else { reason },
  }
}

fn Model.ledger(self, verdict: Verdict) -> List<LedgerRow> {
  var rows = List<LedgerRow>()
  for date in @days() {
    for member in @season.members {
      rows += member.farms.filter_map(farm => @member_row(member, farm, date, verdict))
    }

    loads = @season.deliveries.filter(load => load.farm == "outsider" and load.date == date)
    if loads.is_empty() { continue }
    weight = loads.sum(load => load.kg.units)
    reason: LedgerReason? = if weight > 0 { :unregistered } else { none }
    rows.push(LedgerRow { date, member: none, farm: "outsider", leaf: leaf_of(weight, 0), reason })
  }

  rows
}

fn Model.member_report(self, member: Member, verdict: Verdict) -> MemberReport {
  standing = @standing(member)
  may_sell = verdict == :keeps and (standing == :good or standing == :warned)
  plausible = member.farms.sum(farm => min(@delivered(farm), ceiling(farm)))
  certified = if @scheme.dated_leaf is not none {
    member.farms.sum(farm => {
      @days().sum(date => @member_row(member, farm, date, verdict)?.leaf.certified.units else 0)
    })
  } else if may_sell {
    plausible
  } else {
    0
  }

  MemberReport {
    id: member.id,
    name: member.name,
    standing,
    leaf: leaf_of(member.farms.sum(farm => @delivered(farm)), certified),
    farms: member.farms.map(farm => @findings(farm)),
  }
}

fn Model.outsiders(self) -> List<Outsider> {
  loads = @season.deliveries.filter(load => load.farm == "outsider")
  if loads.is_empty() { return [] }
  [Outsider { farm: "outsider", delivered: loads.sum(load => load.kg) }]
}

// The kinds that the farm is of, and whose sample is short.
fn Model.gaps(self, farm: Farm) -> Int {
  @sample().kinds.count(kind => is_of_kind(farm, kind.kind) and is_short(kind.coverage))
}

fn Model.inspector_of(self, farm: Farm) -> Id? {
  visits = @season.inspections.filter(visit => visit.farm == farm.id)
  last = visits.filter(visit => visits.all(other => other.date <= visit.date))
  @season.inspectors.first_where(id => last.any(visit => visit.inspector == id))
}

// How many audited farms have the same inspector as this one.
fn Model.checks(self, farm: Farm) -> Int {
  @farms().count(other => @is_audited(other) and @inspector_of(other) == @inspector_of(farm))
}

// Whether any farm of this one's member is audited.
fn Model.is_owner_audited(self, farm: Farm) -> Bool {
  @season.members.any(
    member => member.farms.has(farm) and member.farms.any(own => @is_audited(own))
  )
}

// Has the auditor visit one farm at a time, until the sample is complete.
fn Model.to_sample(self) -> List<Id> {
  var later = copy self, picks = List<Id>()
  while not later.is_sample_complete() {
    unaudited = @farms().filter(farm => not later.is_audited(farm))
    needed = unaudited.filter(farm => later.gaps(farm) > 0)
    best = if needed.is_empty() {
      unaudited.min_by(
        farm => (@is_trusted(farm), later.checks(farm), later.is_owner_audited(farm))
      )
    } else {
      needed.min_by(
        farm => (-@gaps(farm), @is_trusted(farm), later.checks(farm), later.is_owner_audited(farm))
      )
    }

    pick = best?.id else panic("auditing every farm completes a sample")
    picks.push(pick)
    later.season.audits.push(audit(pick, 4))
  }

  picks
}

fn Model.is_trusted(self, farm: Farm) -> Bool {
  @is_in_order(farm) and not @trusted_days(farm).is_empty()
}

fn Model.has_open_finding(self, farm: Farm, visitor: Visitor) -> Bool {
  @scheme.criteria.any(criterion => @finder(farm, criterion) == visitor)
}

fn Model.revisits(self) -> List<Revisit> {
  to_sample = @to_sample()
  var by_auditor = List<Revisit>(), by_inspector = List<Revisit>()
  for member in @season.members {
    for farm in member.farms {
      var visit = Revisit { farm: farm.id, member: member.id, by: :auditor, reasons: [] }
      if to_sample.has(farm.id) { visit.reasons.push(:sample) }
      if @has_open_finding(farm, :auditor) { visit.reasons.push(:auditor_lapse) }
      by_auditor.push(visit)

      visit = Revisit { farm: farm.id, member: member.id, by: :inspector, reasons: [] }
      if @has_open_finding(farm, :inspector) { visit.reasons.push(:inspector_lapse) }
      if not @is_inspected(farm) {
        visit.reasons.push(:never_inspected)
      } else if @trusted_days(farm).is_empty() {
        visit.reasons.push(:unreliable_inspector)
      }

      if @yield(farm) == :too_high { visit.reasons.push(:harvest_too_high) }
      if @yield(farm) == :too_low { visit.reasons.push(:harvest_too_low) }
      by_inspector.push(visit)
    }
  }

  (by_auditor + by_inspector).filter(visit => visit.reasons.size > 0)
}

fn expect_same_report(model: Model) {
  report = certification.assess(model.scheme, model.season)
  decision = model.decision()
  members = model.season.members.map(member => model.member_report(member, decision.verdict))
  expect report.decision == decision
  expect report.sample == model.sample()
  expect report.sample.is_complete() == model.is_sample_complete()
  expect report.inspectors == model.season.inspectors.map(inspector => model.review(inspector))
  expect report.unblamed_audits
    == model.season.members.flat_map(member => model.unblamed_audits(member))
  expect report.members == members
  expect report.outsiders == model.outsiders()
  expect report.leaf == leaf_of(
    model.season.deliveries.sum(load => load.kg.units),
    members.sum(member => member.leaf.certified.units),
  )
  expect report.revisits == model.revisits()
  expect certification.ledger_rows(model.scheme, model.season) == model.ledger(decision.verdict)
  expect report.suspensions == model.scheme.dated_leaf.map(
    _ => model.season.members.flat_map(member => model.suspensions(member))
  )
  expect report.forgiven == model.scheme.dated_leaf.map(
    _ => model.season.members.flat_map(member => model.forgiven(member))
  )
}

test "a report agrees with the model" (rules: Rules, events: List<Event>) {
  expect_same_report(Model { scheme: scheme_with(rules), season: season_with(events) })
}

test "auditing the suggested farms completes the sample" (rules: Rules, events: List<Event>) {
  var model = Model { scheme: scheme_with(rules), season: season_with(events) }
  picks = certification.assess(model.scheme, model.season).revisits
    .filter(visit => visit.reasons.has(:sample))
  expect picks.is_empty() == model.is_sample_complete()
  for pick in picks {
    expect model.season.audits.all(visit => visit.farm != pick.farm)
    model.season.audits.push(audit(pick.farm, 9))
  }

  expect model.is_sample_complete()
}

test "the order of the records changes nothing" (rules: Rules, events: List<Event>) {
  forward = certification.assess(scheme_with(rules), season_with(events))
  expect certification.assess(scheme_with(rules), season_with(events.reversed())) == forward
}

test "a visit that's recorded twice changes nothing" (rules: Rules, events: List<Event>) {
  once = certification.assess(scheme_with(rules), season_with(events))
  again = events.filter(event => event is not :delivered(_, _))
  expect certification.assess(scheme_with(rules), season_with(events + again)) == once
}

// The events have too few farms for many to tie for a place in the sample, so this draws a longer
// register.
data Holding {
  has_same_owner: Bool,  // as the farm before it
  is_new: Bool,
  is_large: Bool,
  inspected: (Day, Inspector),
  inspected_again: (Day, Inspector)?,
  condition: Condition,
}

type Condition = passed | audited | lapsed | uninspected
type Register = List<Holding> where 1 <= it.size <= 10
type SampleSize = Int where 0 <= it <= 10

fn season_from(register: Register) -> Season {
  var season = Season { ..season_of(0), inspectors: ["ben", "ann"] }
  for i, holding in register {
    id: Id = "F{i + 1}"
    plot =
      farm(id, if holding.is_large { 1 } else { 0.5 }, if holding.is_new { ["new"] } else { [] })
    if holding.has_same_owner and edit season.members.last() is some(owner) {
      owner.farms.push(plot)
    } else {
      season.members.push(Member { id: "M{i + 1}", farms: [plot] })
    }

    if holding.condition is :uninspected { continue }
    if holding.condition is :audited { season.audits.push(audit(id, 2)) }
    lapses: List<Id> = if holding.condition is :lapsed { ["records"] } else { [] }
    season.inspections.push(inspection(id, holding.inspected.0, holding.inspected.1.name, lapses))
    if holding.inspected_again is some((on, who)) {
      season.inspections.push(inspection(id, on, who.name))
    }
  }

  season
}

test "the farms suggested from a longer register are the model's, and complete the sample" (
  rules: Rules,
  register: Register,
  at_least: SampleSize,
) {
  var model = Model { scheme: scheme_with(rules), season: season_from(register) }
  model.scheme.sample.at_least = at_least
  revisits = certification.assess(model.scheme, model.season).revisits
  expect revisits == model.revisits()
  for pick in revisits.filter(visit => visit.reasons.has(:sample)) {
    model.season.audits.push(audit(pick.farm, 9))
  }

  expect model.is_sample_complete()
}

// Spans need more days than the events have, so these tests move each event within a season of 12.
type Shift = Int where 0 <= it <= 11
type Moved = List<(Event, Shift)> where it.size <= 30

data Dating {
  look_back: Quarters,
  pesticide_wait: Few,
  records_wait: Few?,  // With one, that lapse suspends too.
  pesticide_grace: Quarters,
  records_grace: Shift,
  is_lenient: Bool,  // Otherwise few groups would keep their certificate.
}

fn moved(date: Date, shift: Shift) -> Date { day((date.day - 1 + shift) % 12 + 1) }

fn short_season(events: Moved) -> Season {
  var season = Season { ..season_with([]), to: day(12) }
  for (event, shift) in events {
    var records = season_with([event])
    for edit visit in records.inspections { visit.date = moved(visit.date, shift) }
    for edit visit in records.audits { visit.date = moved(visit.date, shift) }
    for edit load in records.deliveries { load.date = moved(load.date, shift) }
    season.inspections += records.inspections
    season.audits += records.audits
    season.deliveries += records.deliveries
  }

  season
}

fn dated_with(rules: Rules, dating: Dating) -> Scheme {
  var scheme = scheme_with(rules)
  if dating.is_lenient {
    scheme = Scheme { ..lenient_scheme(), kinds: scheme.kinds }
    for edit kind in scheme.kinds { kind.sample = Quota { at_least: 0 } }
  }

  scheme.dated_leaf = DatedLeaf { look_back_days: dating.look_back }
  edit pesticide = criterion_of(edit scheme, "pesticide")
  if pesticide.consequence == :suspends {
    pesticide.wait_days = dating.pesticide_wait
    pesticide.grace_days = dating.pesticide_grace
  }

  if dating.records_wait is some(wait_days) {
    edit records = criterion_of(edit scheme, "records")
    records.consequence = :suspends
    records.wait_days = wait_days
    records.grace_days = dating.records_grace
  }

  scheme
}

fn undated(scheme: Scheme) -> Scheme {
  criteria =
    scheme.criteria.map(criterion => Criterion { ..criterion, wait_days: 0, grace_days: 0 })
  Scheme { ..scheme, criteria, dated_leaf: none }
}

test "a dated report agrees with the model" (rules: Rules, dating: Dating, events: Moved) {
  season = short_season(events)
  expect_same_report(Model { scheme: dated_with(rules, dating), season, busy_days: 12 })
}

test "dated leaf changes no verdict, standing or farm to visit again" (
  rules: Rules,
  dating: Dating,
  events: Moved,
) {
  (scheme, season) = (dated_with(rules, dating), short_season(events))
  dated = certification.assess(scheme, season)
  plain = certification.assess(undated(scheme), season)
  expect dated.decision == plain.decision and dated.revisits == plain.revisits
  expect dated.members.map(member => member.standing)
    == plain.members.map(member => member.standing)
}

test "no inspection shortens the auditor's spans" (rules: Rules, dating: Dating, events: Moved) {
  (scheme, season) = (dated_with(rules, dating), short_season(events))
  spans = certification.assess(scheme, season).suspensions else panic("it has dated leaf")
  audited = certification.assess(scheme, Season { ..season, inspections: [] })
  for own in audited.suspensions else panic("it has dated leaf") {
    expect spans.any(
      span => span.member == own.member and span.from <= own.from and own.to <= span.to
    )
  }
}

test "a longer grace costs no member any leaf, and changes only the leaf and what it forgives" (
  rules: Rules,
  dating: Dating,
  more: (Shift, Shift),
  events: Moved,
) {
  (scheme, season) = (dated_with(rules, dating), short_season(events))
  var longer = copy scheme
  for (id, days) in [("records", more.0), ("pesticide", more.1)] {
    edit criterion = criterion_of(edit longer, id)
    if criterion.consequence == :suspends { criterion.grace_days += days }
  }

  before = certification.assess(scheme, season)
  var after = certification.assess(longer, season)
  for i, member in before.members {
    expect after.members[i].leaf.certified >= member.leaf.certified
    after.members[i].leaf = member.leaf
  }

  expect (before.forgiven else []).all(entry => (after.forgiven else []).has(entry))
  expect Report {
    ..after,
    leaf: before.leaf,
    suspensions: before.suspensions,
    forgiven: before.forgiven,
  } == before
}

test "no grace forgives a lapse that's still open" (rules: Rules, dating: Dating, events: Moved) {
  season = short_season(events)
  report = certification.assess(dated_with(rules, dating), season)
  spans = report.suspensions else panic("it has dated leaf")
  for member in report.members.filter(member => member.standing == :suspended) {
    expect spans.any(span => span.member == member.id and span.to == season.to)
  }
}

test "a serious finding gives a span or is listed as forgiven, and never both" (
  rules: Rules,
  dating: Dating,
  events: Moved,
) {
  (scheme, season) = (dated_with(rules, dating), short_season(events))
  report = certification.assess(scheme, season)
  spans = report.suspensions else panic("it has dated leaf")
  findings = season.audits.map(visit => (visit.farm, visit.date, Visitor.auditor, visit.lapses))
    + season.inspections.map(visit => (visit.farm, visit.date, Visitor.inspector, visit.lapses))
  for member in season.members {
    for criterion in scheme.criteria.filter(criterion => criterion.consequence != :warns) {
      listed = (report.forgiven else [])
        .filter(entry => entry.member == member.id and entry.lapse == criterion.id)
        .map(entry => (entry.farm, entry.found, entry.found_by))
      unlisted = findings
        .filter(
          ((at, _, _, lapses)) => member.farms.any(own => own.id == at) and lapses.has(criterion.id)
        )
        .filter(((at, date, by, _)) => not listed.has((at, date, by)))
        .map(((_, date, _, _)) => date)
      own = spans.filter(span => span.member == member.id and span.lapses.has(criterion.id))
      expect unlisted.all(date => own.any(span => span.from <= date <= span.to))
      expect own.all(span => unlisted.any(date => span.from <= date <= span.to))
    }
  }
}

fn total(rows: [LedgerRow]) -> Leaf {
  Leaf {
    delivered: rows.sum(row => row.leaf.delivered),
    certified: rows.sum(row => row.leaf.certified),
    uncertified: rows.sum(row => row.leaf.uncertified),
  }
}

test "the ledger adds up to the report" (rules: Rules, dating: Dating, events: Moved) {
  dated = dated_with(rules, dating)
  (scheme, season) = (each(dated, undated(dated)), short_season(events))
  report = certification.assess(scheme, season)
  rows = certification.ledger_rows(scheme, season)
  expect total(rows) == report.leaf
  for member in report.members {
    expect total(rows.filter(row => row.member == member.id)) == member.leaf
  }
}
