// Why each price has a cell of its own in a Grid.

part of grids

spec fn Grid.has_room_for(self, zone: u8, step: Int) -> Bool {
  @first_zone <= zone < @first_zone + @zones and 0 <= step < @steps
}

spec fn Grid.has_room_for_all(self, services: [Service]) -> Bool {
  every service in services {
    every rate in service.rates {
      @first_zone <= rate.zone < @first_zone + @zones and rate.prices.size <= @steps
    }
  }
}

spec fn Grid.is_laid_out_like(self, other: Grid) -> Bool {
  @first_zone == other.first_zone
    and @zones == other.zones
    and @steps == other.steps
    and @services == other.services
}

proof fn Grid.cells_are_apart(self, zone: u8, step: Step, index: Int, z: u8, s: Step, i: Int) {
  require @has_room_for(zone, step), 0 <= index < @services, 0 <= i < @services
  claim if @start_of(z, s) + i == @start_of(zone, step) + index {
    z == zone and s == step and i == index
  }

  digits_are_unique(
    (zone - @first_zone) * @steps + step,
    index,
    (z - @first_zone) * @steps + s,
    i,
    @services,
  )
  digits_are_unique(zone - @first_zone, step, z - @first_zone, s, @steps)
}

proof fn digits_are_unique(high: Int, low: Int, other_high: Int, other_low: Int, radix: Int) {
  claim if 0 <= low < radix
      and 0 <= other_low < radix
      and high * radix + low == other_high * radix + other_low {
    high == other_high and low == other_low
  }
}
