import ../certification
import ./fixtures { audit, delivery, farm, inspection, lenient_scheme, season_of }
import ../scheme { Quota, Scheme }
import ../season { Season }

// Each row's day in January, member, farm, delivered and certified leaf, and reason.
fn lines(season: Season, scheme: Scheme = lenient_scheme()) -> List<Text> {
  certification.ledger_rows(scheme, season).map(row => {
    weights = "{row.leaf.delivered} {row.leaf.certified}"
    "{row.date.day} {row.member else "-"} {row.farm} {weights} {row.reason?.name else "-"}"
  })
}

test "a farm has a row a day, by date, then in the register's order, and then the outsiders" {
  var season = Season { ..season_of(2), audits: [audit("a", 1), audit("b", 1), audit("z", 1)] }
  season.members[0].farms = [farm("z"), farm("a")]
  season.deliveries = [
    delivery("y", 1, 2),
    delivery("b", 2, 2),
    delivery("A", 3, 2),
    delivery("a", 4, 2),
    delivery("z", 5, 2),
    delivery("y", 6, 1),
    delivery("b", 0.5, 2),
  ]
  expect lines(season) == [
    "1 - y 6.00 0.00 unregistered",
    "2 A z 5.00 5.00 -",
    "2 A a 4.00 4.00 -",
    "2 B b 2.50 2.50 -",
    "2 - A 3.00 0.00 unregistered",
    "2 - y 1.00 0.00 unregistered",
  ]
}

test "the excess over a ceiling is the latest leaf" {
  deliveries = [delivery("a", 7, 3), delivery("a", 400.01, 2), delivery("a", 600, 1)]
  expect lines(Season { ..season_of(1), audits: [audit("a", 1)], deliveries })
    == ["1 A a 600.00 600.00 -", "2 A a 400.01 400.00 ceiling", "3 A a 7.00 0.00 ceiling"]
}

test "a delivery of nothing has a row, and no reason" {
  expect lines(Season { ..season_of(1), deliveries: [delivery("a", 0, 1), delivery("y", 0, 1)] })
    == ["1 A a 0.00 0.00 -", "1 - y 0.00 0.00 -"]
}

test "a row has the first reason that fits" {
  var season = Season { ..season_of(1), deliveries: [delivery("a", 2000, 1), delivery("y", 1, 1)] }
  season.members[0].farms.push(farm("a2"))
  season.inspections = [inspection("a", 1, "ann")]
  expect lines(season)[0] == "1 A a 2000.00 0.00 unverified"

  season.audits = [audit("a", 300, ["pesticide"])]
  expect lines(season)[0] == "1 A a 2000.00 0.00 suspended"
  expect lines(season, Scheme { ..lenient_scheme(), sample: Quota { at_least: 2 } })
    == ["1 A a 2000.00 0.00 group", "1 - y 1.00 0.00 unregistered"]
}

test "inconsistent records get no ledger" {
  expect lines(Season { ..season_of(1), audits: [audit("b", 1)] }) fails certification.Problem {
    reason: :unknown_id("b"),
    ..,
  }
}
