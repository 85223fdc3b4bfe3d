// Looks for true or false values that satisfy some clauses. It guesses, follows what that forces,
// and at each dead end learns a *lesson*: a new clause that names only what was to blame.
//
// oracle/sat.stet does the same job for the tests. They're kept apart so that one checks the other.
import ./agenda { Agenda }

// Variable n is the literal 2n, and its opposite is 2n + 1.
pub type Literal = u32

pub const yes: Literal = 0
pub const no: Literal = 1

pub inline fn opposite(literal: Literal) -> Literal { literal ^ 1 }

inline fn variable_of(literal: Literal) -> Size { literal >> 1 }

// Where a clause begins in `words`.
type Clause = u32

// There's no need to look at the clause while its `other` literal is true, or if it has only two.
type Watch { other: Literal, clause: Clause, is_pair: Bool }

// The depth is how many guesses had been made when the variable got its value. If that was forced,
// the reason is the clause that forced it.
type Variable { last_value: Literal, depth: u32 = 0, reason: Clause? = none }

// A lesson is likelier to be of use again if its literals come from few depths.
type Lesson { clause: Clause, depths: u32 }

const dead_ends_per_restart = 100

// It forgets half of its lessons when it has this many, and then makes room for a few more.
const initial_room = 2000
const added_room = 300

// Time is counted in *looks*, each about as long as a look at one clause. These take longer.
const looks_per_variable = 20
const looks_per_guess = 8

pub type Clauses {
  // Each clause's size, and then its literals, of which the first two are watched. Lessons are
  // last.
  words: List<u32> = [],
  lessons: List<Lesson> = [],
  room: Size = initial_room,
  variables: List<Variable> = [],
  agenda: Agenda = Agenda.new(),

  // These are by literal.
  is_set: List<Bool> = [],
  watches: List<List<Watch>> = [],

  // The literals that are true, in order, with where each guess is among them and how many have had
  // their effects followed.
  trail: List<Literal> = [],
  guesses: List<Size> = [],
  followed: Size = 0,

  // The clause that's being written, and for each variable, whether it's to blame for the dead end.
  draft: List<Literal> = [],
  is_blamed: List<Bool> = [],

  is_contradictory: Bool = false,
  dead_ends: Int = 0,
  pub readonly looks: Int = 0,
}

pub fn Clauses.new() -> Clauses {
  var clauses = Clauses {}
  clauses.add([clauses.add_variable()])  // This is `yes`.
  clauses
}

// It's first guessed to be false.
pub fn Clauses.add_variable(edit self) -> Literal {
  literal = u32(@is_set.size)
  @variables.push(Variable { last_value: opposite(literal) })
  @agenda.add_variable()
  @is_set.grow_by(2, false)
  @watches.grow_by(2, [])
  @is_blamed.push(false)
  @looks += looks_per_variable
  literal
}

// Requires at least one of the literals to be true. Every clause has to be added before `solve`.
pub fn Clauses.add(edit self, literals: [Literal]) {
  require @followed == 0

  @looks += literals.size
  if literals.any(literal => @is_true(literal)) { return }

  @draft.clear()
  for literal in literals {
    if not @is_false(literal) { @draft.push(literal) }
  }

  match @draft.size {
    0 => @is_contradictory = true
    1 => @set(@draft[0], none)
    else => _ = @store_draft()
  }
}

// Once `solve` has returned true, this reads the solution.
pub inline fn Clauses.is_true(self, literal: Literal) -> Bool { @is_set[literal] }

inline fn Clauses.is_false(self, literal: Literal) -> Bool { @is_set[opposite(literal)] }

// Says whether all the clauses can be true. It returns none once the count of looks reaches the
// limit, and the next call goes on from there.
pub fn Clauses.solve(edit self, limit: Int) -> Bool? {
  while not @is_contradictory {
    if @looks >= limit { return none }

    if @follow() is some(broken) {
      if @guesses.is_empty() { @is_contradictory = true } else { @learn(broken) }
    } else if @dead_ends >= dead_ends_per_restart {
      @restart()
    } else {
      literal = @next_guess() else return true
      @guesses.push(@trail.size)
      @set(literal, none)
    }
  }

  false
}

inline fn Clauses.literals(self, clause: Clause) -> [Literal] {
  @words[clause + 1..][..@words[clause]]
}

inline fn Clauses.depth_of(self, literal: Literal) -> u32 { @variables[variable_of(literal)].depth }

fn Clauses.store_draft(edit self) -> Clause {
  clause = u32(@words.size)
  @words.push(u32(@draft.size))
  @words.extend(@draft)

  is_pair = @draft.size == 2
  @watches[@draft[0]].push(Watch { other: @draft[1], clause, is_pair })
  @watches[@draft[1]].push(Watch { other: @draft[0], clause, is_pair })
  clause
}

inline fn Clauses.set(edit self, literal: Literal, reason: Clause?) {
  depth = u32(@guesses.size)
  @variables[variable_of(literal)] = Variable { last_value: literal, depth, reason }
  @is_set[literal] = true
  @trail.push(literal)
}

fn Clauses.next_guess(edit self) -> Literal? {
  loop {
    literal = @variables[try @agenda.take_first()].last_value
    @looks += looks_per_guess
    if not @is_true(literal) and not @is_false(literal) { return literal }
  }
}

// Sets each literal that's all that some clause has left. Returns a clause that has none, if any.
fn Clauses.follow(edit self) -> Clause? {
  var broken: Clause? = none
  while broken is none and @followed < @trail.size {
    lost = opposite(@trail[@followed])
    @followed += 1

    var watches = replace(edit @watches[lost], []), kept = 0
    @looks += 1 + watches.size
    for index in 0..watches.size {
      var watch = watches[index]
      if broken is none and not @is_true(watch.other) {
        if not watch.is_pair and @moves_on(edit watch, lost) { continue }
        if @is_false(watch.other) {
          broken = watch.clause
        } else if not @is_true(watch.other) {
          @set(watch.other, watch.clause)
        }
      }

      watches[kept] = watch
      kept += 1
    }

    watches.truncate(kept)
    @watches[lost] = watches
  }

  broken
}

// Tries to move a watch from a literal that's now false to one that isn't. Either way, `other`
// becomes the clause's other watched literal.
inline fn Clauses.moves_on(edit self, edit watch: Watch, lost: Literal) -> Bool {
  size = @words[watch.clause]
  edit literals = @words[watch.clause + 1..][..size]
  watch.other = if literals[0] == lost { literals[1] } else { literals[0] }
  if @is_set[watch.other] { return false }

  var at = 2
  while at < literals.size and @is_set[opposite(literals[at])] { at += 1 }
  @looks += 1 + at / 4
  if at == literals.size { return false }

  (literals[0], literals[1], literals[at]) = (watch.other, literals[at], lost)
  @watches[literals[1]].push(watch)
  true
}

// Takes back guesses until the lesson has one literal left, and sets that.
fn Clauses.learn(edit self, broken: Clause) {
  @draft_lesson(broken)
  @dead_ends += 1
  @agenda.fade()

  var depths = @draft.map(literal => @depth_of(literal))
  depths.dedup()
  @undo_to(depths.get(1) else 0)
  if @draft.size == 1 { return @set(@draft[0], none) }

  clause = @store_draft()
  @lessons.push(Lesson { clause, depths: u32(depths.size) })
  @set(@draft[0], clause)
}

// Swaps literals for their reasons, from the newest back, until only one since the last guess is to
// blame. The draft has the deepest literals first.
fn Clauses.draft_lesson(edit self, broken: Clause) {
  var blamed = List<Literal>(), clause = broken, recent = 0, at = @trail.size
  loop {
    @looks += @words[clause]
    for index in 0..@words[clause] {
      literal = @words[clause + 1 + index]
      if @is_blamed[variable_of(literal)] or @depth_of(literal) == 0 { continue }
      @is_blamed[variable_of(literal)] = true
      @agenda.blame(variable_of(literal))
      blamed.push(literal)
      recent += Int(@depth_of(literal) == @guesses.size)
    }

    at = @trail[..at].find_last_where(literal => @is_blamed[variable_of(literal)])
      else panic("a dead end has a cause")
    recent -= 1
    if recent == 0 { break }
    clause = @variables[variable_of(@trail[at])].reason else panic("a guess is first at its depth")
  }

  var draft =
    blamed.filter(literal => @depth_of(literal) < @guesses.size and not @is_implied(literal))
  draft.push(opposite(@trail[at]))
  draft.sort_by_int(literal => -Int(@depth_of(literal)))
  @draft = draft
  for literal in blamed { @is_blamed[variable_of(literal)] = false }
}

// A lesson needn't name a literal that the others in it forced.
fn Clauses.is_implied(self, literal: Literal) -> Bool {
  @variables[variable_of(literal)].reason is some(reason)
    and @literals(reason).all(other => @is_blamed[variable_of(other)] or @depth_of(other) == 0)
}

fn Clauses.undo_to(edit self, depth: Size) {
  kept = @guesses.get(depth) else return
  for index in kept..@trail.size {
    @is_set[@trail[index]] = false
    @agenda.put_back(variable_of(@trail[index]))
  }

  @trail.truncate(kept)
  @guesses.truncate(depth)
  @followed = kept
}

fn Clauses.restart(edit self) {
  @undo_to(0)
  @dead_ends = 0
  if @lessons.size >= @room { @forget_lessons() }
}

// The lessons that are kept move, so there mustn't be a guess. No reason is read at depth 0.
fn Clauses.forget_lessons(edit self) {
  require @guesses.is_empty()

  first = @lessons[0].clause
  best = @lessons.sorted_by(lesson => (lesson.depths, -Int(lesson.clause)))[..@lessons.size / 2]
  kept = best.map(lesson => (copy @literals(lesson.clause), lesson.depths))
  @words.truncate(first)
  for edit watches in @watches { watches.retain(watch => watch.clause < first) }
  @looks += @watches.size

  @lessons.clear()
  for (literals, depths) in take kept {
    @draft = literals
    @lessons.push(Lesson { clause: @store_draft(), depths })
  }

  @room += added_room
}
