import random { Rng }
import /oracle/sat { Formula }

// Variable 0 is `yes`, so the others count from 1.
fn clauses_of(variables: Size, lists: [List<Literal>], room: Size = initial_room) -> Clauses {
  var clauses = Clauses.new()
  clauses.room = room
  for _ in 0..variables { _ = clauses.add_variable() }
  for literals in lists { clauses.add(literals) }
  clauses
}

// A literal may be repeated, come with its opposite, or be `yes` or `no`.
fn random_clause(edit rng: Rng, variables: Size, size: Size) -> List<Literal> {
  List.filled_by(size, _ => u32(rng.below(2 * variables + 2)))
}

fn Clauses.satisfies(self, lists: [List<Literal>]) -> Bool {
  lists.all(literals => literals.any(literal => @is_true(literal) and not @is_false(literal)))
}

test "it agrees with trying every assignment" {
  var tally = [0, 0]
  for seed in 0..1000 {
    var rng = random.new(seed)
    lists = List.filled_by(rng.between(20, 50), _ => {
      random_clause(
        edit rng,
        8,
        if rng.chance(0.1) { rng.between(1, 2) } else { rng.between(3, 5) },
      )
    })

    is_possible = List.filled_by(1 << 8, bits => 2 * bits).any(bits => {
      lists.all(literals => literals.any(literal => (bits >> (literal / 2)) % 2 == literal % 2))
    })

    var clauses = clauses_of(8, lists)
    expect (seed, clauses.solve(1 << 40)) == (seed, is_possible)
    expect not is_possible or clauses.satisfies(lists)
    tally[Int(is_possible)] += 1
  }

  expect tally.all(count => count > 200)
}

test "it agrees with the second solver, though it keeps stopping and forgetting" {
  set_time_limit(120s)
  var tally = [0, 0], forgetful = 0
  for seed in 0..60 {
    var rng = random.new(seed), formula = Formula.new()
    lists = List.filled_by(640, _ => random_clause(edit rng, 150, 3))
    for _ in 0..=150 { _ = formula.add_variable() }
    for literals in lists + [[yes]] { formula.add_clause(literals.map(literal => Int(literal))) }
    is_possible = formula.solve(max_conflicts: 1_000_000) else panic("it's too hard")

    var clauses = clauses_of(150, lists, room: 10), answer: Bool? = none
    while answer is none { answer = clauses.solve(clauses.looks + rng.between(1, 1000)) }
    expect (seed, answer) == (seed, is_possible)
    expect not is_possible or clauses.satisfies(lists)
    tally[Int(is_possible)] += 1
    forgetful += Int(clauses.room > 10 + added_room)
  }

  expect tally.all(count => count >= 15) and forgetful >= 30
}

test "with no looks to spare, it gives no answer" {
  var clauses = clauses_of(2, [[2, 4], [2, 5], [3, 4], [3, 5]])
  expect clauses.solve(clauses.looks) is none
  expect clauses.solve(1 << 40) == false
}

test "an empty clause can't be true" {
  var clauses = clauses_of(0, [each([], [no])])
  expect clauses.solve(0) == false
}
