// Splits each farm's leaf day by day, and says why any of it is uncertified.
import time { Date }
import ../certification { Report }
import ./daybook { Daybook, Load }
import ./leaf { Leaf }
import ../scheme { Id }
import ../season { Delivery, Kg }
import ./standing { FarmFindings, Standing }
import ./suspensions { Suspension }
import ./verdict { Verdict }

// All that one farm delivered on one day.
pub data Row {
  date: Date,
  member: Id?,  // It's none if the farm isn't in the register.
  farm: Text,
  leaf: Leaf,
  reason: Reason?,  // It's none if nothing is uncertified.
}

// A row has the first of these that fits.
pub type Reason = unregistered | group | suspended | unverified | ceiling

// What a member's rows depend on, besides what was found on their farms.
pub type Book {
  verdict: Verdict,
  spans: Map<Id, List<Suspension>>?,  // By member. It's none without `dated_leaf`.
  daybook: Daybook,
}

pub fn Book.new(verdict: Verdict, spans: List<Suspension>?, deliveries: [Delivery]) -> Book {
  Book {
    verdict,
    spans: spans.map(all => all.group_by(span => span.member)),
    daybook: Daybook(deliveries),
  }
}

// By date, and then in the report's order of members and outsiders.
pub fn compile(report: Report, deliveries: [Delivery]) -> List<Row> {
  book = Book(report.decision.verdict, report.suspensions, deliveries)
  var rows =
    report.members.flat_map(member => book.rows_of(member.id, member.standing, member.farms))
  rows += report.outsiders.flat_map(outsider => book.outsider_rows(outsider.farm))
  rows.sort_by_int(row => row.date.day_number())
  rows
}

// Farm by farm, and each farm's by date.
pub fn Book.rows_of(self, member: Id, standing: Standing, farms: [FarmFindings]) -> List<Row> {
  terms = Terms {
    member,
    verdict: @verdict,
    standing,
    spans: @spans.map(by_member => by_member.get(member) else []),
    is_verified: farms.all(farm => farm.is_verified),
  }

  farms.flat_map(farm => farm_rows(terms, farm, @daybook.days(farm.farm.id)))
}

fn Book.outsider_rows(self, farm: Text) -> List<Row> {
  @daybook.days(farm).map(load => row_of(none, farm, load, 0, :unregistered))
}

// The terms on which one member sells.
data Terms {
  member: Id,
  verdict: Verdict,
  standing: Standing,
  spans: List<Suspension>?,
  is_verified: Bool,
}

fn Terms.is_suspended_on(self, date: Date) -> Bool {
  match @spans {
    some(spans) => spans.any(span => span.from <= date <= span.to)
    none => @standing is :suspended
  }
}

// Why none of the member's leaf of that day is certified, if that's so.
fn Terms.bar(self, date: Date) -> Reason? {
  if @verdict is not :keeps { return :group }
  if @is_suspended_on(date) { return :suspended }
  if @is_verified { none } else { :unverified }
}

// Each day's leaf uses up the farm's ceiling, whether or not it's certified.
fn farm_rows(terms: Terms, farm: FarmFindings, days: [Load]) -> List<Row> {
  var rows = List<Row>(), room = farm.plausible
  for load in days {
    plausible = min(load.kg, room)
    room -= plausible
    rows.push(match terms.bar(load.date) {
      some(reason) => row_of(terms.member, farm.farm.id, load, 0, reason)
      none => row_of(terms.member, farm.farm.id, load, plausible, :ceiling)
    })
  }

  rows
}

// `reason` is for the rest of the load, if there's any.
fn row_of(take member: Id?, farm: Str, load: Load, certified: Kg, reason: Reason) -> Row {
  Row {
    date: load.date,
    member,
    farm,
    leaf: Leaf { delivered: load.kg, certified, uncertified: load.kg - certified },
    reason: if certified < load.kg { reason } else { none },
  }
}
