import ./level_file

test "a run pays off some demands, and adds its own" {
  // The features are the exit, a, b, B and C.
  airlock = Board.new(level_file.parse("steps 7\ndoor C = a !b\n@.ab\nBC.*"))
  later = Demands { wanted: [0, 0b0110_0000, 0, 0, 0], barred: [0, 0, 0b1000_0000, 0, 0] }
  var rest = Demands.nothing(airlock)
  rest.set_after(airlock, later, [0, 0b0010_0000, 0b0100_0000, 0b0010, 0b0100])
  expect rest.wanted == [0, 0b0100_0100, 0b0010, 0, 0]
  expect rest.barred == [0, 0, 0b1000_0100, 0b0100, 0b0100_0010]
}

test "a demand is missed once it's too late to walk there" {
  corridor = Board.new(level_file.parse("steps 7\na@A.*"))
  var demands = Demands { wanted: [0b1000_0000, 0b0111_0010, 0], barred: [0, 0, 0b0011_0100] }
  demands.keep_missed(corridor, 2, 3)
  expect demands.wanted == [0, 0b0001_0010, 0] and demands.barred == [0, 0, 0b0001_0100]
}

test "two holds need two selves only if there's no time to walk between them" {
  corridor = Board.new(level_file.parse("steps 20\na.@bAB*"))
  tick = each(1..20)
  demands = Demands { wanted: [0, 1 << 10, u64(1) << tick, 0, 0], barred: corridor.no_ticks() }
  expect demands.outnumber(corridor, 1) == (7 < tick < 13)
  expect not demands.outnumber(corridor, 2)
}
