import random

fn formula_of(variables: Size, clauses: [List<Literal>]) -> Formula {
  var formula = Formula.new()
  for _ in 0..variables { _ = formula.add_variable() }
  for clause in clauses { formula.add_clause(clause) }
  formula
}

test "it agrees with trying every assignment" {
  variables = 10
  var tally = [0, 0]
  for seed in 0..400 {
    var rng = random.new(seed)
    clauses = List.filled_by(rng.between(30, 60), _ => {
      size = if rng.chance(0.03) { 1 } else { rng.between(3, 4) }
      List.filled_by(size, _ => rng.below(2 * variables))
    })

    is_possible = List.filled_by(1 << variables, bits => bits).any(bits => {
      clauses.all(clause => clause.any(literal => (bits >> (literal / 2)) % 2 == literal % 2))
    })

    var formula = formula_of(variables, clauses)
    expect (seed, formula.solve(max_conflicts: 10_000)) == (seed, is_possible)
    if is_possible {
      expect clauses.all(clause => clause.any(literal => formula.is_true(literal)))
    }

    tally[Int(is_possible)] += 1
  }

  expect tally.all(count => count > 80)
}

// Each pigeon needs a hole of its own.
fn pigeonholes(pigeons: Size, holes: Size) -> Formula {
  var clauses = List<List<Literal>>()
  for pigeon in 0..pigeons {
    clauses.push(List.filled_by(holes, hole => 2 * (pigeon * holes + hole)))
    for other in 0..pigeon {
      for hole in 0..holes {
        clauses.push([pigeon, other].map(each => opposite(2 * (each * holes + hole))))
      }
    }
  }

  formula_of(pigeons * holes, clauses)
}

test "a long search ends with the right answer, or with none if it's cut short" {
  var roomy = pigeonholes(8, 8), crowded = pigeonholes(8, 7)
  expect roomy.solve(max_conflicts: 1_000_000) == true
  expect crowded.solve(max_conflicts: 1000) is none
  expect crowded.solve(max_conflicts: 1_000_000) == false
}
