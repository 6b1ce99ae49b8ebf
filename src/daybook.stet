// Adds up each farm's deliveries by day.
import time { Date, epoch_day }
import ./rulebook
import ../season { Delivery, Kg, Season }

pub data Load { date: Date, kg: Kg }
pub type Daybook { by_farm: Map<Text, List<Load>> }

pub spec fn weight_before(loads: [Load], day: Int) -> Int {
  loads.sum(load => if epoch_day(load.date) < day { load.kg.units } else { 0 })
}

pub spec fn are_one_a_day(loads: [Load]) -> Bool {
  every j in 0..loads.size {
    every i in 0..j { epoch_day(loads[i].date) < epoch_day(loads[j].date) }
  }
}

// The loads weigh what the farm delivered, in all and by any day, and have no date of their own.
pub spec fn are_loads_of(loads: [Load], deliveries: [Delivery], farm: Text) -> Bool {
  opaque
  loads.sum(load => load.kg.units) == rulebook.delivered(deliveries, farm)
    and loads.all(load => deliveries.any(delivery => delivery.date == load.date))
    and every day: Int {
      weight_before(loads, day) == rulebook.delivered_before(deliveries, farm, day)
    }
}

spec fn loads_of(by_farm: Map<Text, List<Load>>, farm: Text) -> [Load] { by_farm.get(farm) else [] }

pub spec fn Daybook.is_of(self, deliveries: [Delivery]) -> Bool {
  every farm: Text { are_loads_of(loads_of(@by_farm, farm), deliveries, farm) }
}

pub fn Daybook.new(deliveries: [Delivery]) -> Daybook {
  claim result.is_of(deliveries)

  var by_farm = Map<Text, List<Load>>()
  for i, delivery in deliveries {
    invariant every farm: Text {
      loads_of(by_farm, farm).sum(load => load.kg.units)
        == rulebook.delivered(deliveries[..i], farm)
    }

    invariant every farm: Text {
      loads_of(by_farm, farm).all(load => deliveries.any(other => other.date == load.date))
    }

    invariant every farm: Text {
      every day: Int {
        weight_before(loads_of(by_farm, farm), day)
          == rulebook.delivered_before(deliveries[..i], farm, day)
      }
    }

    by_farm.get_or_insert(delivery.farm, []).push(Load { date: delivery.date, kg: delivery.kg })
  }

  Daybook { by_farm }
}

// Returns one load for each day on which the farm delivered, by date.
pub fn Daybook.days(self, farm: Text) -> List<Load> {
  claim are_one_a_day(result)
  claim every season: Season {
    if @is_of(season.deliveries) { are_loads_of(result, season.deliveries, farm) }
  }

  by_day(@by_farm.get(farm) else return [])
}

fn by_day(loads: [Load]) -> List<Load> {
  claim are_one_a_day(result)
  claim result.sum(load => load.kg.units) == loads.sum(load => load.kg.units)
  claim result.all(total => loads.any(load => load.date == total.date))
  claim every day: Int { weight_before(result, day) == weight_before(loads, day) }

  sorted = loads.sorted_by(load => load.date.day_number())
  var days = List<Load>()
  for i, load in sorted {
    invariant are_one_a_day(days)
    invariant days.all(
      done => sorted[i..].all(later => epoch_day(done.date) <= epoch_day(later.date))
    )
    invariant days.sum(done => done.kg.units) == sorted[..i].sum(done => done.kg.units)
    invariant every day: Int { weight_before(days, day) == weight_before(sorted[..i], day) }

    if edit days.last() is some(last) and last.date == load.date {
      last.kg += load.kg
    } else {
      days.push(load)
    }
  }

  days
}

// What comes before a load in the list is what was delivered before its day.
pub proof fn earlier_loads(days: [Load], at: Int) {
  require are_one_a_day(days), 0 <= at < days.size

  spec day = epoch_day(days[at].date)

  claim weight_before(days, day) == days[..at].sum(load => load.kg.units)
  claim weight_before(days, day + 1) == days[..at + 1].sum(load => load.kg.units)
}

// A sum over a range of days needs only those with a load, if the others add nothing.
pub proof fn sum_over_days(days: [Load], start: Int, end: Int, f: fn(Int) -> Int) {
  require start <= end, are_one_a_day(days), days.all(load => start <= epoch_day(load.date) < end)
  require every day in start..end { f(day) == 0 or days.any(load => epoch_day(load.date) == day) }

  claim range_list(start, end).sum(f) == days.sum(load => f(epoch_day(load.date)))

  if days.last() is some(last) {
    spec day = epoch_day(last.date)
    sum_over_days(days[..days.size - 1], start, day, f)
    prove range_list(day + 1, end).sum(f) == 0
  }
}
