// Adds up each farm's deliveries by day.
import time { Date }
import ../season { Delivery, Kg }

pub data Load { date: Date, kg: Kg }
pub type Daybook { by_farm: Map<Text, List<Load>> }

pub fn Daybook.new(deliveries: [Delivery]) -> Daybook {
  var by_farm = Map<Text, List<Load>>()
  for delivery in deliveries {
    by_farm.get_or_insert(delivery.farm, []).push(Load { date: delivery.date, kg: delivery.kg })
  }

  Daybook { by_farm }
}

// Returns one load for each day on which the farm delivered, by date.
pub fn Daybook.days(self, farm: Str) -> List<Load> {
  loads = @by_farm.get(farm) else return []
  var days = List<Load>()
  for load in loads.sorted_by(load => load.date.day_number()) {
    if edit days.last() is some(last) and last.date == load.date {
      last.kg += load.kg
    } else {
      days.push(load)
    }
  }

  days
}
