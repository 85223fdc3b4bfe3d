// Decides when the search stops to give the deduction a turn, and how long that is.
//
// Once the search has had a head start, there's no telling which of them will finish first, so they
// get about the same time. The search's time is counted in beats, and the deduction's in looks.
import ./pacing { beats_per_combination, beats_taken }
import ./rewind { Report }

pub type Schedule =
  | turns_after(head_start: Size)  // The search has this many beats to itself.
  | search_alone

// The head start is about a tenth of a second.
pub const usual_schedule: Schedule = :turns_after(1_000_000)

const looks_per_beat = 8
const least_turn = 100_000

// The most looks that the deduction gets for each combination that the search may try. At the
// default effort, they come to about 25 s.
const max_looks_per_combination = 30

// On a large board, a combination takes a beat longer for each so many spots and links.
const spots_per_beat = 8
const links_per_beat = 200

// The counts are all of looks.
pub type Turns {
  schedule: Schedule,
  // What the deduction may take now, and how much more it gets for each combination.
  owed: Int,
  owed_per_combination: Int,
  // What it has taken, and the limit on that.
  taken: Int = 0,
  max_taken: Int = 0,
}

pub fn Turns.new(schedule: Schedule, spots: Size = 0, links: Size = 0) -> Turns {
  beats = beats_per_combination + spots / spots_per_beat + links / links_per_beat
  Turns {
    schedule,
    owed: if schedule is :turns_after(head_start) { -head_start * looks_per_beat } else { 0 },
    owed_per_combination: beats * looks_per_beat,
  }
}

pub fn Turns.set_limit(edit self, combinations: Int) {
  @max_taken = max_looks_per_combination * combinations
}

pub fn Turns.count_combination(edit self) { @owed += @owed_per_combination }

pub fn Turns.count_rewind(edit self, report: Report) {
  @owed += beats_taken(report) * looks_per_beat
}

// Returns the looks for a turn, if one is due.
pub fn Turns.due(self) -> Int? {
  looks = min(@owed, @max_taken - @taken)
  if looks >= least_turn and @schedule is :turns_after(_) { looks } else { none }
}

// A turn that goes on too long is made up for, but looks that it had no use for aren't saved.
pub fn Turns.record(edit self, looks: Int) {
  @owed = min(@owed - looks, 0)
  @taken += looks
}

pub fn Turns.have_begun(self) -> Bool { @taken > 0 }
