// make_level SEED prints one level of the pack that pack.sh times.
import random
import /test/fixtures/labyrinths

fn main() -> u8 {
  [argument] = Env.args() else return 2
  var rng = random.new(argument.to_int() else return 2)
  room_count = rng.between(6, 9)
  steps = rng.between(30, 60)
  Console.print(labyrinths.labyrinth(edit rng, room_count, steps))
  0
}
