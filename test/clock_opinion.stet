// Has the second solver check the rows that clock gives for levels of their real size, both with
// enough effort and with too little.
import /oracle/audit { Tally }
import ./fixtures/drawn { Family }

const samples = embed "../levels/"
const batches = [(Family.labyrinth, 30), (:cramped, 150), (:small_warren, 80)]

fn main() -> u8 {
  var tally = Tally {}
  for (_, bytes) in samples { tally.audit_chart(bytes.utf8_lossy(), effort: 50_000_000) }
  for (family, count) in batches {
    for seed in 0..count {
      tally.audit_chart(
        drawn.level(family, seed),
        effort: if seed % 2 == 0 { 100_000 } else { 500 },
      )
    }
  }

  Console.print(tally.summary())
  is_thorough = tally.count_between(4, 8) >= 50 and tally.too_hard == 0
  if tally.wrong.is_empty() and is_thorough { 0 } else { 1 }
}
