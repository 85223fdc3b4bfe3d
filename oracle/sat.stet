// A small solver for Boolean formulas, by conflict-driven clause learning. It knows nothing about
// levels. Only tests use it.

// Variable n is the literal 2n, and its opposite is 2n + 1.
pub type Literal = Int

pub inline fn opposite(literal: Literal) -> Literal { literal ^ 1 }

// Where a clause begins in `clauses`.
type Clause = Int
const no_clause: Clause = -1

// There's no need to look at the clause while its `other` literal is true.
type Watch { clause: Clause, other: Literal }

type Variable {
  depth: Int = 0,
  reason: Clause = no_clause,
  is_seen: Bool = false,
  was_true: Bool = false,
  // How often it has been in recent conflicts, and its entry in the queue of choices.
  activity: F64 = 0.0,
  queued_as: F64? = 0.0,
}

const conflicts_per_restart = 100
const activity_growth = 1.05

pub type Formula {
  // Each clause's size, and then its literals. The first two are watched.
  clauses: List<Int> = [],
  variables: List<Variable> = [],
  // By literal.
  is_set: List<Bool> = [],
  watches: List<List<Watch>> = [],
  // The literals that are true, in order, and where each choice is among them.
  trail: List<Literal> = [],
  choices: List<Int> = [],
  propagated: Int = 0,
  queue: Heap<(F64, Int)> = Heap(),
  bump: F64 = 1.0,
  is_contradictory: Bool = false,
}

pub fn Formula.new() -> Formula { Formula {} }

pub fn Formula.add_variable(edit self) -> Literal {
  @variables.push(Variable {})
  @is_set.grow_by(2, false)
  @watches.grow_by(2, [])
  2 * (@variables.size - 1)
}

// Requires at least one of the literals to be true.
pub fn Formula.add_clause(edit self, literals: [Literal]) {
  @undo_to(0)
  if literals.any(literal => @is_set[literal]) { return }

  var open = literals.filter(literal => not @is_set[opposite(literal)]).sorted()
  open.dedup()
  if open.is_empty() { @is_contradictory = true } else { _ = @store(open) }
}

// After `solve` has returned true, this reads the solution.
pub fn Formula.is_true(self, literal: Literal) -> Bool { @is_set[literal] }

// Says whether all the clauses can be true, or returns none after too many conflicts.
pub fn Formula.solve(edit self, max_conflicts: Int) -> Bool? {
  @refill_queue()
  var conflicts = 0
  while not @is_contradictory {
    if @propagate() is some(conflict) {
      if conflicts == max_conflicts { return none }
      conflicts += 1
      @learn(conflict)
      if conflicts % conflicts_per_restart == 0 { @undo_to(0) }
    } else {
      literal = @choose() else return true
      @choices.push(@trail.size)
      @set(literal, no_clause)
    }
  }

  false
}

// A clause of one literal is just set.
fn Formula.store(edit self, literals: [Literal]) -> Clause? {
  [first, second, ..] = literals else {
    @set(literals[0], no_clause)
    return none
  }

  clause = @clauses.size
  @clauses.push(literals.size)
  @clauses.extend(literals)
  @watches[first].push(Watch { clause, other: second })
  @watches[second].push(Watch { clause, other: first })
  clause
}

inline fn Formula.set(edit self, literal: Literal, reason: Clause) {
  @is_set[literal] = true
  edit variable = @variables[literal / 2]
  (variable.depth, variable.reason, variable.was_true) = (@choices.size, reason, literal % 2 == 0)
  @trail.push(literal)
}

// Sets each literal that's the last hope of some clause, and returns a clause that's false, if any.
fn Formula.propagate(edit self) -> Clause? {
  while @propagated < @trail.size {
    lost = opposite(@trail[@propagated])
    @propagated += 1

    var index = 0
    while index < @watches[lost].size {
      Watch { clause, other } = @watches[lost][index]
      index += 1
      if @is_set[other] { continue }

      edit literals = @clauses[clause + 1..clause + 1 + @clauses[clause]]
      if literals[0] == lost { literals.swap(0, 1) }
      first = literals[0]
      if @is_set[first] {
        @watches[lost][index - 1].other = first
      } else if literals[2..].find_where(literal => not @is_set[opposite(literal)]) is some(next) {
        literals.swap(1, 2 + next)
        @watches[literals[1]].push(Watch { clause, other: first })
        index -= 1
        _ = @watches[lost].swap_remove(index)
      } else if @is_set[opposite(first)] {
        return clause
      } else {
        @set(first, clause)
      }
    }
  }

  none
}

inline fn Formula.literals(self, clause: Clause) -> [Literal] {
  @clauses[clause + 1..clause + 1 + @clauses[clause]]
}

// Traces a conflict back to one literal since the last choice, and adds a clause that rules it out.
fn Formula.learn(edit self, conflict: Clause) {
  if @choices.is_empty() {
    @is_contradictory = true
    return
  }

  var earlier = List<Literal>(), clause = conflict, open = 0, at = @trail.size, skipped = 0
  loop {
    for index in skipped..@clauses[clause] {
      literal = @clauses[clause + 1 + index]
      edit variable = @variables[literal / 2]
      if variable.is_seen or variable.depth == 0 { continue }
      variable.is_seen = true
      variable.activity += @bump
      if variable.depth == @choices.size { open += 1 } else { earlier.push(literal) }
    }

    at = @trail[..at].find_last_where(literal => @variables[literal / 2].is_seen)
      else panic("a conflict has a cause")
    @variables[@trail[at] / 2].is_seen = false
    open -= 1
    if open == 0 { break }

    // A reason's first literal is the one that it set.
    (clause, skipped) = (@variables[@trail[at] / 2].reason, 1)
  }

  var learned = earlier.filter(literal => not @is_implied(literal))
  for literal in earlier { @variables[literal / 2].is_seen = false }
  learned.sort_by_int(literal => -@variables[literal / 2].depth)
  depth = if learned.first() is some(latest) { @variables[latest / 2].depth } else { 0 }
  learned.insert(0, opposite(@trail[at]))
  @undo_to(depth)
  if @store(learned) is some(stored) { @set(learned[0], stored) }

  @bump *= activity_growth
  if @bump > 1e100 {
    for edit variable in @variables { variable.activity /= @bump }
    @bump = 1.0
    @refill_queue()
  }
}

// Says whether the rest of the clause that's being learned makes this literal needless.
fn Formula.is_implied(self, literal: Literal) -> Bool {
  reason = @variables[literal / 2].reason
  reason != no_clause and @literals(reason).all(other => {
    @variables[other / 2].is_seen or @variables[other / 2].depth == 0
  })
}

fn Formula.undo_to(edit self, depth: Int) {
  kept = @choices.get(depth) else return
  for literal in @trail.split_off(kept) {
    @is_set[literal] = false
    if @variables[literal / 2].queued_as != @variables[literal / 2].activity {
      @enqueue(literal / 2)
    }
  }

  @choices.truncate(depth)
  @propagated = kept
}

fn Formula.enqueue(edit self, index: Int) {
  activity = @variables[index].activity
  @variables[index].queued_as = activity
  @queue.push((activity, index), (a, b) => a.0 > b.0)
}

fn Formula.refill_queue(edit self) {
  @queue = Heap()
  for index in 0..@variables.size { @enqueue(index) }
}

// Picks the most active variable that's free, with the value that it last had.
fn Formula.choose(edit self) -> Literal? {
  loop {
    (_, index) = try @queue.pop((a, b) => a.0 > b.0)
    @variables[index].queued_as = none
    if @is_set[2 * index] or @is_set[2 * index + 1] { continue }
    return 2 * index + Int(not @variables[index].was_true)
  }
}
