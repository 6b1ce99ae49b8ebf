// A slow, plain reading of the rules, for the cooperatives of generators.tests. It fills in the
// library's records, and calls none of its code. agreement.tests compares the two.
import time { Date }
import ../certification {
  ForgivenFinding, LedgerReason, LedgerRow, MemberReport, Report, Suspension,
}
import ./dossiers { Outsider }
import ./fixtures { audit, criterion_of, day }
import ./harvest { Yield }
import ./inspectors { Comparison, Review }
import ./lapses { Lapse, Visitor }
import ./leaf { Leaf }
import ./revisits { Revisit }
import ./sample { Coverage, KindCoverage, Sample }
import ../scheme { Criterion, Id, Percent, Quota, Scheme }
import ../season { Farm, Kg, Member, Season }
import ./standing { FarmFindings, Standing }
import ./unblamed { UnblamedAudit }
import ./verdict { Decision, Ground, Tally, Verdict }

// Nothing happens after the first `busy_days` days of the season.
pub data Model { scheme: Scheme, season: Season, busy_days: Size = 4 }

fn Model.is_audited(self, farm: Farm) -> Bool { @season.audits.any(visit => visit.farm == farm.id) }

fn Model.is_inspected(self, farm: Farm) -> Bool {
  @season.inspections.any(visit => visit.farm == farm.id)
}

fn Model.farms(self) -> List<Farm> { @season.members.flat_map(member => member.farms) }

fn is_of_kind(farm: Farm, kind: Id) -> Bool {
  if kind == "new" { farm.kinds == ["new"] } else { farm.hectares == 1 }
}

fn meets(quota: Quota, visited: Int, farms: Int) -> Bool {
  visited >= quota.at_least
    and visited * 10_000 >= farms * quota.percent.units
    and (visited * visited >= farms or not quota.square_root)
}

fn Model.coverage(self, quota: Quota, farms: [Farm]) -> Coverage {
  var required = 0
  while required < farms.size and not meets(quota, required, farms.size) { required += 1 }
  Coverage { farms: farms.size, required, audited: farms.count(farm => @is_audited(farm)) }
}

fn Model.sample(self) -> Sample {
  kinds = @scheme.kinds.map(kind => KindCoverage {
    kind: kind.id,
    coverage: @coverage(kind.sample, @farms().filter(farm => is_of_kind(farm, kind.id))),
  })

  Sample { overall: @coverage(@scheme.sample, @farms()), kinds }
}

fn is_short(coverage: Coverage) -> Bool { coverage.audited < coverage.required }

pub fn Model.is_sample_complete(self) -> Bool {
  sample = @sample()
  not is_short(sample.overall) and not sample.kinds.any(kind => is_short(kind.coverage))
}

// The days on which anything happens, in order.
fn Model.days(self) -> List<Date> { List.filled_by(@busy_days, i => day(i + 1)) }

// Whether an inspection on the first day would be compared with an audit on the second, if it were
// recent enough.
fn Model.is_next(self, farm: Farm, inspected: Date, audited: Date) -> Bool {
  audits = @season.audits.filter(visit => visit.farm == farm.id and visit.date >= inspected)
  inspections = @season.inspections.filter(visit => visit.farm == farm.id)
  audits.any(visit => visit.date == audited)
    and audits.all(visit => visit.date >= audited)
    and inspections.all(visit => visit.date <= inspected or visit.date >= audited)
}

fn Model.is_compared(self, farm: Farm, inspected: Date, audited: Date) -> Bool {
  wait = audited.day_number() - inspected.day_number()
  @is_next(farm, inspected, audited) and wait <= (@scheme.inspectors.compare_within_days else 999)
}

const blamable: List<Id> = ["pesticide", "records"]

fn Model.is_overlooked(self, farm: Farm, lapse: Id, inspected: Date, audited: Date) -> Bool {
  @season.audits.any(visit => {
    visit.farm == farm.id and visit.date == audited and visit.lapses.has(lapse)
  })
    and not @season.inspections.any(visit => {
      visit.farm == farm.id and visit.date == inspected and visit.lapses.has(lapse)
    })
}

fn Model.comparisons(self, inspector: Id, member: Member) -> List<Comparison> {
  var comparisons = List<Comparison>()
  for farm in member.farms {
    own = @season.inspections.filter(
      visit => visit.farm == farm.id and visit.inspector == inspector
    )
    for inspected in @days().filter(date => own.any(visit => visit.date == date)) {
      audited = @days().first_where(date => @is_compared(farm, inspected, date)) else continue
      missed = blamable.filter(lapse => @is_overlooked(farm, lapse, inspected, audited))
      comparisons.push(Comparison {
        member: member.id,
        farm: farm.id,
        inspector,
        inspected,
        audited,
        missed,
      })
    }
  }

  comparisons
}

fn Model.misses(self, inspector: Id, member: Member) -> List<Comparison> {
  @comparisons(inspector, member).filter(comparison => comparison.missed.size > 0)
}

fn Model.missed(self, inspector: Id, member: Member) -> Bool { @misses(inspector, member).size > 0 }

fn Model.is_unreliable(self, inspector: Id) -> Bool {
  @season.members.count(member => @missed(inspector, member))
    >= @scheme.inspectors.unreliable_at_members
}

fn Model.review(self, inspector: Id) -> Review {
  Review {
    inspector,
    members_compared: @season.members.count(member => @comparisons(inspector, member).size > 0),
    members_missed: @season.members.count(member => @missed(inspector, member)),
    is_unreliable: @is_unreliable(inspector),
    misses: @season.members.flat_map(member => @misses(inspector, member)),
  }
}

// The lapses of the farm's first audit, if no inspection is dated on or before it.
fn Model.found_first(self, farm: Farm) -> List<Id> {
  audits = @season.audits.filter(visit => visit.farm == farm.id)
  first = audits.map(visit => visit.date).min() else return []
  if @season.inspections.any(visit => visit.farm == farm.id and visit.date <= first) { return [] }
  blamable.filter(lapse => audits.any(visit => visit.date == first and visit.lapses.has(lapse)))
}

fn Model.without_time_limit(self) -> Model {
  var unlimited = copy self
  unlimited.scheme.inspectors.compare_within_days = none
  unlimited
}

fn Model.all_misses(self, member: Member) -> List<Comparison> {
  @season.inspectors.flat_map(inspector => @misses(inspector, member))
}

fn Model.unblamed_audits(self, member: Member) -> List<UnblamedAudit> {
  (misses, would_be_misses) = (@all_misses(member), @without_time_limit().all_misses(member))
  var listed = List<UnblamedAudit>()
  for farm in member.farms {
    first = @season.audits.filter(visit => visit.farm == farm.id).map(visit => visit.date).min()
    for audited in @days() {
      var entry = UnblamedAudit {
        member: member.id,
        farm: farm.id,
        inspected: none,
        audited,
        lapses: [],
      }

      if first == audited { entry.lapses = @found_first(farm) }
      blamed = misses
        .filter(miss => miss.farm == farm.id and miss.audited == audited)
        .flat_map(miss => miss.missed)
      for miss in would_be_misses.filter(miss => miss.farm == farm.id and miss.audited == audited) {
        for lapse in miss.missed.filter(lapse => not blamed.has(lapse)) {
          entry.inspected = miss.inspected
          entry.lapses.push_unique(lapse)
        }
      }

      if entry.lapses.size > 0 { listed.push(entry) }
    }
  }

  listed
}

fn Model.members_missed(self) -> Int {
  unlimited = @without_time_limit()
  @season.members.count(member => {
    unlimited.all_misses(member).size > 0 or member.farms.any(farm => @found_first(farm).size > 0)
  })
}

fn Model.trusted_days(self, farm: Farm) -> List<Date> {
  @season.audits.filter(visit => visit.farm == farm.id).map(visit => visit.date)
    + @season.inspections
      .filter(visit => visit.farm == farm.id and not @is_unreliable(visit.inspector))
      .map(visit => visit.date)
}

// Whose finding of this lapse is still open, if anyone's is.
fn Model.finder(self, farm: Farm, criterion: Criterion) -> Visitor? {
  audits = @season.audits.filter(visit => visit.farm == farm.id)
  is_fatal = criterion.consequence == :fails_group
  for visit in audits.filter(visit => visit.lapses.has(criterion.id)) {
    if is_fatal or audits.all(other => other.date <= visit.date) { return :auditor }
  }

  for visit in @season.inspections {
    if visit.farm != farm.id or not visit.lapses.has(criterion.id) { continue }
    if is_fatal or @trusted_days(farm).all(date => date <= visit.date) { return :inspector }
  }

  none
}

fn Model.is_open(self, farm: Farm, criterion: Criterion) -> Bool {
  @finder(farm, criterion) is not none
}

// These are in hundredths of a kilogram. A hectare gives at most 1,000 kg.
fn Model.delivered(self, farm: Farm) -> Int {
  @season.deliveries.filter(load => load.farm == farm.id).sum(load => load.kg.units)
}

fn ceiling(farm: Farm) -> Int { farm.hectares.units * 10 }

fn Model.yield(self, farm: Farm) -> Yield {
  if @delivered(farm) > ceiling(farm) { return :too_high }
  least = farm.hectares.units * @scheme.harvest.min_kg_per_hectare / 100
  if @delivered(farm) < least { :too_low } else { :plausible }
}

fn Model.is_in_order(self, farm: Farm) -> Bool {
  @yield(farm) == :plausible and not @scheme.criteria.any(criterion => @is_open(farm, criterion))
}

fn Model.findings(self, farm: Farm) -> FarmFindings {
  open_lapses = @scheme.criteria.filter_map(criterion => {
    found_by = try @finder(farm, criterion)
    Lapse { criterion: criterion.id, consequence: criterion.consequence, found_by }
  })

  FarmFindings {
    farm,
    is_inspected: @is_inspected(farm),
    is_audited: @is_audited(farm),
    is_verified: not @trusted_days(farm).is_empty(),
    open_lapses,
    yield: @yield(farm),
    delivered: Kg.units(@delivered(farm)),
    plausible: Kg.units(min(@delivered(farm), ceiling(farm))),
  }
}

fn Model.standing(self, member: Member) -> Standing {
  serious = @scheme.criteria.filter(criterion => criterion.consequence != :warns)
  if member.farms.any(farm => serious.any(criterion => @is_open(farm, criterion))) {
    return :suspended
  }

  if member.farms.any(farm => @trusted_days(farm).is_empty()) { return :unverified }
  if member.farms.all(farm => @is_in_order(farm)) { :good } else { :warned }
}

fn Model.tally(self) -> Tally {
  members = @season.members
  pesticide = criterion_of(@scheme, "pesticide")
  is_fatal = pesticide.consequence == :fails_group
  Tally {
    members: members.size,
    audited: members.count(member => member.farms.any(farm => @is_audited(farm))),
    fatal_lapse: members.count(member => {
      is_fatal and member.farms.any(farm => @is_open(farm, pesticide))
    }),
    missed: @members_missed(),
    uninspected: members.count(member => not member.farms.all(farm => @is_inspected(farm))),
    overdelivering: members.count(member => member.farms.any(farm => @yield(farm) == :too_high)),
    unreliable_inspectors: @season.inspectors.count(inspector => @is_unreliable(inspector)),
  }
}

// The most members that a limit allows.
fn allowed(limit: Percent, members: Int) -> Int { members * limit.units / 10_000 }

fn Model.decision(self) -> Decision {
  (tally, limits, is_complete) = (@tally(), @scheme.limits, @is_sample_complete())
  var grounds = List<Ground>()
  if tally.fatal_lapse > 0 { grounds.push(:fatal_lapse) }
  if tally.unreliable_inspectors > limits.unreliable_inspectors {
    grounds.push(:unreliable_inspectors)
  }

  if is_complete and tally.missed > allowed(limits.missed_percent, tally.audited) {
    grounds.push(:missed)
  }

  if tally.uninspected > allowed(limits.uninspected_percent, tally.members) {
    grounds.push(:uninspected)
  }

  if tally.overdelivering > allowed(limits.overdelivering_percent, tally.members) {
    grounds.push(:overdelivering)
  }

  verdict: Verdict = if grounds.size > 0 {
    :loses
  } else if is_complete {
    :keeps
  } else {
    :undecided
  }

  Decision { verdict, grounds, tally }
}

// Whether that side's visits to the farm on that day found the lapse. It's none if they made none.
fn Model.found(self, by: Visitor, farm: Farm, criterion: Criterion, date: Date) -> Bool? {
  lists = match by {
    :auditor => @season.audits
      .filter(visit => visit.farm == farm.id and visit.date == date)
      .map(visit => visit.lapses)
    :inspector => @season.inspections
      .filter(visit => visit.farm == farm.id and visit.date == date)
      .map(visit => visit.lapses)
  }

  if lists.is_empty() { none } else { lists.any(lapses => lapses.has(criterion.id)) }
}

fn Model.closes(self, finder: Visitor, farm: Farm, criterion: Criterion, date: Date) -> Bool {
  if criterion.consequence == :fails_group { return false }
  if @found(:auditor, farm, criterion, date) is some(is_there) { return not is_there }
  finder == :inspector
    and @found(:inspector, farm, criterion, date) == false
    and @season.inspections.any(visit => {
      visit.farm == farm.id and visit.date == date and not @is_unreliable(visit.inspector)
    })
}

// Walks back from each finding that isn't forgiven and then forward, a day at a time.
fn Model.suspended_days(self, farm: Farm, criterion: Criterion) -> List<Date> {
  look_back = @scheme.dated_leaf?.look_back_days else return []
  if criterion.consequence == :warns { return [] }
  calendar = @season.from.through(@season.to)
  var suspended = List<Date>()
  for at, date in calendar {
    for finder in Visitor.all.filter(by => @found(by, farm, criterion, date) == true) {
      later = calendar[at + 1..]
      grace = later.first_items(criterion.grace_days)
      if grace.any(next => @closes(finder, farm, criterion, next)) { continue }

      for earlier in calendar[..at].last_items(look_back).reversed() {
        if @found(:auditor, farm, criterion, earlier) == false { break }
        suspended.push(earlier)
      }

      suspended.push(date)
      closed = later.find_where(next => @closes(finder, farm, criterion, next)) else later.size
      suspended.extend(later.first_items(closed + 1 + criterion.wait_days))
    }
  }

  suspended
}

fn Model.suspensions(self, member: Member) -> List<Suspension> {
  by_lapse = @scheme.criteria.map(criterion => {
    (criterion.id, member.farms.flat_map(farm => @suspended_days(farm, criterion)))
  })

  runs = @season.from.through(@season.to)
    .split_where(date => not by_lapse.any(((_, dates)) => dates.has(date)))
    .map(run => copy run)
  runs.filter(run => run.size > 0).map(run => Suspension {
    member: member.id,
    from: run[0],
    to: run[run.size - 1],
    lapses: by_lapse.filter(((_, dates)) => dates.any(date => run.has(date))).map(((id, _)) => id),
  })
}

fn Model.forgiven(self, member: Member) -> List<ForgivenFinding> {
  calendar = @season.from.through(@season.to)
  var listed = List<ForgivenFinding>()
  for farm in member.farms {
    for at, found in calendar {
      for criterion in @scheme.criteria {
        grace = calendar[at + 1..].first_items(criterion.grace_days)
        for found_by in [Visitor.auditor, :inspector] {
          if @found(found_by, farm, criterion, found) != true { continue }
          closed = grace.first_where(next => @closes(found_by, farm, criterion, next)) else continue
          listed.push(ForgivenFinding {
            member: member.id,
            farm: farm.id,
            lapse: criterion.id,
            found,
            found_by,
            closed,
          })
        }
      }
    }
  }

  listed
}

fn leaf_of(delivered: Int, certified: Int) -> Leaf {
  Leaf {
    delivered: Kg.units(delivered),
    certified: Kg.units(certified),
    uncertified: Kg.units(delivered - certified),
  }
}

fn Model.is_suspended_on(self, member: Member, date: Date) -> Bool {
  if @scheme.dated_leaf is none { return @standing(member) == :suspended }
  member.farms.any(
    farm => @scheme.criteria.any(criterion => @suspended_days(farm, criterion).has(date))
  )
}

// Why the member's leaf of that day would be uncertified, if any of it were.
fn Model.reason(self, member: Member, date: Date, verdict: Verdict) -> LedgerReason {
  if verdict != :keeps { return :group }
  if @is_suspended_on(member, date) { return :suspended }
  if member.farms.any(farm => @trusted_days(farm).is_empty()) { :unverified } else { :ceiling }
}

fn Model.member_row(self, member: Member, farm: Farm, date: Date, verdict: Verdict) -> LedgerRow? {
  loads = @season.deliveries.filter(load => load.farm == farm.id)
  if not loads.any(load => load.date == date) { return none }
  weight = loads.filter(load => load.date == date).sum(load => load.kg.units)
  so_far = loads.filter(load => load.date <= date).sum(load => load.kg.units)
  excess = (so_far - ceiling(farm)).clamp(0, weight)
  reason = @reason(member, date, verdict)
  certified = if reason == :ceiling { weight - excess } else { 0 }
  LedgerRow {
    date,
    member: member.id,
    farm: farm.id,
    leaf: leaf_of(weight, certified),
    reason: if certified == weight { none } else { reason },
  }
}

pub fn Model.ledger(self, verdict: Verdict) -> List<LedgerRow> {
  var rows = List<LedgerRow>()
  for date in @days() {
    for member in @season.members {
      rows += member.farms.filter_map(farm => @member_row(member, farm, date, verdict))
    }

    loads = @season.deliveries.filter(load => load.farm == "outsider" and load.date == date)
    if loads.is_empty() { continue }
    weight = loads.sum(load => load.kg.units)
    reason: LedgerReason? = if weight > 0 { :unregistered } else { none }
    rows.push(LedgerRow { date, member: none, farm: "outsider", leaf: leaf_of(weight, 0), reason })
  }

  rows
}

fn Model.member_report(self, member: Member, verdict: Verdict) -> MemberReport {
  standing = @standing(member)
  may_sell = verdict == :keeps and (standing == :good or standing == :warned)
  plausible = member.farms.sum(farm => min(@delivered(farm), ceiling(farm)))
  certified = if @scheme.dated_leaf is not none {
    member.farms.sum(farm => {
      @days().sum(date => @member_row(member, farm, date, verdict)?.leaf.certified.units else 0)
    })
  } else if may_sell {
    plausible
  } else {
    0
  }

  MemberReport {
    id: member.id,
    name: member.name,
    standing,
    leaf: leaf_of(member.farms.sum(farm => @delivered(farm)), certified),
    farms: member.farms.map(farm => @findings(farm)),
  }
}

fn Model.outsiders(self) -> List<Outsider> {
  loads = @season.deliveries.filter(load => load.farm == "outsider")
  if loads.is_empty() { return [] }
  [Outsider { farm: "outsider", delivered: loads.sum(load => load.kg) }]
}

// The kinds that the farm is of, and whose sample is short.
fn Model.gaps(self, farm: Farm) -> Int {
  @sample().kinds.count(kind => is_of_kind(farm, kind.kind) and is_short(kind.coverage))
}

fn Model.inspector_of(self, farm: Farm) -> Id? {
  visits = @season.inspections.filter(visit => visit.farm == farm.id)
  last = visits.filter(visit => visits.all(other => other.date <= visit.date))
  @season.inspectors.first_where(id => last.any(visit => visit.inspector == id))
}

// How many audited farms have the same inspector as this one.
fn Model.checks(self, farm: Farm) -> Int {
  @farms().count(other => @is_audited(other) and @inspector_of(other) == @inspector_of(farm))
}

// Whether any farm of this one's member is audited.
fn Model.is_owner_audited(self, farm: Farm) -> Bool {
  @season.members.any(
    member => member.farms.has(farm) and member.farms.any(own => @is_audited(own))
  )
}

// Has the auditor visit one farm at a time, until the sample is complete.
fn Model.to_sample(self) -> List<Id> {
  var later = copy self, picks = List<Id>()
  while not later.is_sample_complete() {
    unaudited = @farms().filter(farm => not later.is_audited(farm))
    needed = unaudited.filter(farm => later.gaps(farm) > 0)
    best = if needed.is_empty() {
      unaudited.min_by(
        farm => (@is_beyond_doubt(farm), later.checks(farm), later.is_owner_audited(farm))
      )
    } else {
      needed.min_by(
        farm => (
          -@gaps(farm),
          @is_beyond_doubt(farm),
          later.checks(farm),
          later.is_owner_audited(farm),
        )
      )
    }

    pick = best?.id else panic("auditing every farm completes a sample")
    picks.push(pick)
    later.season.audits.push(audit(pick, 4))
  }

  picks
}

fn Model.is_beyond_doubt(self, farm: Farm) -> Bool {
  @is_in_order(farm) and not @trusted_days(farm).is_empty()
}

fn Model.has_open_finding(self, farm: Farm, visitor: Visitor) -> Bool {
  @scheme.criteria.any(criterion => @finder(farm, criterion) == visitor)
}

pub fn Model.revisits(self) -> List<Revisit> {
  to_sample = @to_sample()
  var by_auditor = List<Revisit>(), by_inspector = List<Revisit>()
  for member in @season.members {
    for farm in member.farms {
      var visit = Revisit { farm: farm.id, member: member.id, by: :auditor, reasons: [] }
      if to_sample.has(farm.id) { visit.reasons.push(:sample) }
      if @has_open_finding(farm, :auditor) { visit.reasons.push(:auditor_lapse) }
      by_auditor.push(visit)

      visit = Revisit { farm: farm.id, member: member.id, by: :inspector, reasons: [] }
      if @has_open_finding(farm, :inspector) { visit.reasons.push(:inspector_lapse) }
      if not @is_inspected(farm) {
        visit.reasons.push(:never_inspected)
      } else if @trusted_days(farm).is_empty() {
        visit.reasons.push(:unreliable_inspector)
      }

      if @yield(farm) == :too_high { visit.reasons.push(:harvest_too_high) }
      if @yield(farm) == :too_low { visit.reasons.push(:harvest_too_low) }
      by_inspector.push(visit)
    }
  }

  (by_auditor + by_inspector).filter(visit => visit.reasons.size > 0)
}

pub fn Model.report(self) -> Report {
  decision = @decision()
  members = @season.members.map(member => @member_report(member, decision.verdict))
  Report {
    decision,
    sample: @sample(),
    inspectors: @season.inspectors.map(inspector => @review(inspector)),
    unblamed_audits: @season.members.flat_map(member => @unblamed_audits(member)),
    leaf: leaf_of(
      @season.deliveries.sum(load => load.kg.units),
      members.sum(member => member.leaf.certified.units),
    ),
    outsiders: @outsiders(),
    members,
    suspensions: @scheme.dated_leaf.map(
      _ => @season.members.flat_map(member => @suspensions(member))
    ),
    forgiven: @scheme.dated_leaf.map(_ => @season.members.flat_map(member => @forgiven(member))),
    revisits: @revisits(),
  }
}
