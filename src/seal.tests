import /oracle/audit { Family }
import ./board { Board }
import ./level_file
import ./search { Search }

fn seals(text: Str) -> Bool { is_sealed(level_file.parse(text)) }

test "a level is sealed if the exit is walled off, too far away or behind its own switch" {
  expect seals("steps 9\n@#*") and seals("steps 1\n@.*") and seals("steps 30\n@aAbB.Cc*")
  expect not seals("steps 2\n@.*") and not seals("steps 30\n@aAbB.cC*")
}

test "a level is sealed if a door opens too late" {
  expect seals("steps 4\na..@A.*") and not seals("steps 5\na..@A.*")
}

test "a level that only a paradox makes impossible isn't sealed" {
  expect not seals("steps 3\ndoor B = !b\n*\nA\nb\n@Ba")
}

// Otherwise the solver would panic.
test "it confirms each level that the search takes for sealed" {
  var confirmed = 0
  for seed in 0..600 {
    var map = level_file.parse(audit.sample(Family.all[seed % 3], seed))
    map.steps = 1 + seed * 7 % map.steps
    on = Board.new(map)
    var search = Search.new(on)
    if search.try_selves(on, 12, effort: 500) is :sealed {
      expect (seed, is_sealed(map)) == (seed, true)
      confirmed += 1
    }
  }

  expect confirmed > 200
}
