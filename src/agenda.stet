// The variables that are waiting to be guessed. Those that were blamed for the most dead ends
// lately come first.

// Blame counts for this much more after each dead end, so that old blame fades.
const growth = 1.05
const max_weight = 1e100

// `queue` is a binary heap, and `places` says where each variable is in it.
pub type Agenda {
  scores: List<F64> = [],
  queue: List<u32> = [],
  places: List<u32?> = [],
  weight: F64 = 1.0,
}

pub fn Agenda.new() -> Agenda { Agenda {} }

pub fn Agenda.add_variable(edit self) {
  @scores.push(0.0)
  @places.push(none)
  @put_back(@scores.size - 1)
}

pub inline fn Agenda.put_back(edit self, variable: Size) {
  if @places[variable] is not none { return }
  @queue.push(u32(variable))
  @raise(variable, @queue.size - 1)
}

pub inline fn Agenda.blame(edit self, variable: Size) {
  @scores[variable] += @weight
  if @places[variable] is some(place) { @raise(variable, place) }
}

pub fn Agenda.fade(edit self) {
  @weight *= growth
  if @weight < max_weight { return }
  for edit score in @scores { score /= @weight }
  @weight = 1.0
}

pub fn Agenda.take_first(edit self) -> Size? {
  last = try @queue.pop()
  first = @queue.first() else last
  @places[first] = none
  if first != last { @sink(last) }
  first
}

fn Agenda.raise(edit self, variable: Size, from: Size) {
  var at = from
  while at > 0 and @scores[@queue[(at - 1) / 2]] < @scores[variable] {
    @put(@queue[(at - 1) / 2], at)
    at = (at - 1) / 2
  }

  @put(variable, at)
}

// Puts a variable at the top, and lets it down to where it belongs.
fn Agenda.sink(edit self, variable: Size) {
  var at = 0
  while 2 * at + 1 < @queue.size {
    var child = 2 * at + 1
    if child + 1 < @queue.size and @scores[@queue[child + 1]] > @scores[@queue[child]] {
      child += 1
    }

    if @scores[@queue[child]] <= @scores[variable] { break }
    @put(@queue[child], at)
    at = child
  }

  @put(variable, at)
}

inline fn Agenda.put(edit self, variable: Size, at: Size) {
  (@queue[at], @places[variable]) = (u32(variable), u32(at))
}

test "it hands out each variable once, with the most blamed first" (blamed: List<u8>, taken: u8) {
  var agenda = Agenda.new()
  for _ in 0..20 { agenda.add_variable() }
  for _ in 0..taken % 25 { _ = agenda.take_first() }
  for variable in blamed { agenda.blame(variable % 20) }
  for variable in 0..20 { agenda.put_back(variable) }

  order = List.filled_by(20, _ => agenda.take_first() else panic("a variable is missing"))
  expect agenda.take_first() is none and order.sorted() == List.filled_by(20, index => index)
  expect order.map(variable => -blamed.count(other => other % 20 == variable)).is_sorted()
}

test "recent blame counts for more, however long it goes on" {
  var agenda = Agenda.new()
  for _ in 0..2 { agenda.add_variable() }
  for round in 0..20_000 {
    agenda.blame(round % 2)
    agenda.fade()
    expect agenda.take_first() == round % 2
    agenda.put_back(round % 2)
  }
}
