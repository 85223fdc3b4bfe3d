// Decides when the search stops for a rewind, and how much effort that gets.
//
// The search is quick to find runs that work, and a rewind is quick to see that none do. So a run's
// beginning is rewound once the search has struggled with it, and the harder it has struggled, the
// more effort the rewind gets. Work is counted in a rewind's beats, and never by the clock, so that
// a level always gets the same answer.
import ./rewind { Help, Report }

// A combination of runs takes about as long as this many beats, and so does setting up a rewind.
pub const beats_per_combination = 4
const beats_per_rewind = 10

// Enough to try rewinds on a level before any has paid off.
const initial_credit = 400_000

// How much fruitless rewinding each beat of a successful one pays for.
const reward = 4

const least_effort = 1000

// The work after which a rewind is first due, by its kind of help.
const patience = [3000, 1000]

// A rewind's effort as a multiple of the work so far, by its kind of help.
const generosity = [6, 2]

const never_due = Int.max_value()

// Measures the work on the runs that begin with some stops. It has a count for each kind of help.
pub type Gauge { start: [Int; 2], due: [Int; 2] }

pub type Pacer {
  // By kind of help, the work that a rewind might have saved. For the quick kind, that's all of it.
  // For the exact kind, it's the work on runs that the quick kind passed, and that then failed.
  work: [Int; 2] = [0, 0],
  // Rewinds that rule nothing out use this up, so they can't swamp a level that they don't suit.
  credit: Int = initial_credit,
  // The beats that all the rewinds have taken, and the limit on those.
  spent: Int = 0,
  max_spent: Int = 0,
}

pub fn Pacer.new() -> Pacer { Pacer {} }

// How long a rewind took, with its setting up.
pub fn beats_taken(report: Report) -> Int { report.effort + beats_per_rewind }

// All the rewinds together get a beat for each combination that the search may try, so they add
// little to the time that it takes to run out of effort.
pub fn Pacer.set_limit(edit self, combinations: Int) { @max_spent = initial_credit + combinations }

pub fn Pacer.count_combination(edit self) {
  @work[Int(Help.from_anyone)] += beats_per_combination
  @credit += beats_per_combination
}

pub fn Pacer.gauge(self) -> Gauge { Gauge { start: @work, due: patience } }

// New demands are worth a quick rewind before any run is tried.
pub fn Pacer.eager_gauge(self) -> Gauge {
  var gauge = @gauge()
  gauge.due[Int(Help.from_anyone)] = 0
  gauge
}

// Returns the effort for a rewind, if one is due.
pub fn Pacer.effort_due(self, gauge: Gauge, help: Help) -> Int? {
  work = @work_since(gauge, help)
  if work < gauge.due[Int(help)] or @credit < 0 or @spent >= @max_spent { return none }
  min(max(work * generosity[Int(help)], least_effort), @max_spent - @spent)
}

// Takes note of a rewind for the last of the gauges, each of which is for one more stop.
pub fn Pacer.record(edit self, edit gauges: [Gauge], help: Help, report: Report) {
  beats = beats_taken(report)
  @spent += beats
  @credit += if report.finding is :ruled_out { reward * beats } else { -beats }
  if report.finding is not :gave_up { @work[Int(Help.from_anyone)] += beats }

  match report.finding {
    :ruled_out => {}
    // It would be just as plausible with fewer stops, or with help from anyone.
    :plausible => for edit gauge in gauges { gauge.due[..Int(help) + 1].fill(never_due) }
    :gave_up => {
      edit gauge = gauges[gauges.size - 1]
      gauge.due[Int(help)] = max(3 * @work_since(gauge, help), patience[Int(help)])
    }
  }
}

// Takes note that every run under this gauge has failed.
pub fn Pacer.record_failure(edit self, gauge: Gauge) {
  if gauge.due[Int(Help.from_anyone)] == never_due {
    exact = Int(Help.from_earlier)
    @work[exact] = gauge.start[exact] + @work_since(gauge, :from_anyone)
  }
}

fn Pacer.work_since(self, gauge: Gauge, help: Help) -> Int {
  @work[Int(help)] - gauge.start[Int(help)]
}
