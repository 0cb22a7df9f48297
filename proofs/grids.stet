// What a Grid has room for, while it's being filled.

part of grids

spec fn Grid.has_room_for(self, zone: u8, step: Int) -> Bool {
  @first_zone <= zone < @first_zone + @zones and 0 <= step < @steps
}

spec fn Grid.has_room_for_all(self, services: [Service]) -> Bool {
  every service in services {
    every rate in service.rates {
      @first_zone <= rate.zone < @first_zone + @zones and rate.prices.size <= @steps
    }
  }
}

spec fn Grid.is_laid_out_like(self, other: Grid) -> Bool {
  @first_zone == other.first_zone
    and @zones == other.zones
    and @steps == other.steps
    and @services == other.services
}
