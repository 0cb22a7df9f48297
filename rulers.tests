import ./cards { Parcel }

fn block_with(sides: [Side; 3]) -> Block<4> {
  var block = Block<4> {}
  block.load(2, Parcel { sides, grams: 901, zone: 4, deadline: 3 })
  block.measure()
  block
}

test "each side is rounded up unless it's a multiple, and the weight isn't" {
  block = Ruler(10).measure(block_with([291, 401, 200]))
  expect block.measures.map(row => row[2]) == [410, 300, 200, 1_000, 1_410, 901]
  expect block.volume[2] == 24_600_000.0 - 0.5
  expect block.zone[2] == 4 and block.deadline[2] == 3
}

test "sides round as whole numbers do, up to the ruler's reach" (step: Side, length: Side) {
  ruler = Ruler(step)
  for edge in [Int(length), Int(length).round_up(step), max_side / step * step] {
    for nudge in -1..=1 {
      side = Side.of(edge + nudge) else continue
      exact = Int(side).round_up(step)
      expect ruler.round_up(side) == min(exact, 65_535)
      expect ruler.reaches(block_with([1, side, 1]), 2) == (exact <= 65_535)
    }
  }
}
