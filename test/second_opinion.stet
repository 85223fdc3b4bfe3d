// Has the second solver check what the real one rules out, in levels of their real size. To try
// other levels, build this file and give it a round number above 0.
import /oracle/audit { Tally }
import ./fixtures/drawn { Family }

const samples = embed "../levels/"
const hard = embed "fixtures/hard/"
const awkward = embed "fixtures/awkward/"

const batches = [
  (Family.labyrinth, 100),
  (:cramped, 300),
  (:small_warren, 200),
  (:large_warren, 16),
]

fn main() -> u8 {
  round = Env.args().first()?.to_int() else 0
  var tally = Tally {}
  if round == 0 {
    for (name, bytes) in samples[..] + hard + awkward {
      if name.ends_with(".txt") { tally.audit(bytes.utf8_lossy(), effort: 50_000_000) }
    }
  }

  for (family, count) in batches {
    for seed in round * count..(round + 1) * count {
      tally.audit(drawn.level(family, seed), effort: 100_000)
    }
  }

  Console.print(tally.summary())

  // The levels have to keep needing many selves, and the second solver has to keep up.
  is_thorough =
    tally.count_between(4, 8) >= 150 and tally.count_between(9, 16) >= 8 and tally.too_hard == 0
  if tally.wrong.is_empty() and (is_thorough or round > 0) { 0 } else { 1 }
}
