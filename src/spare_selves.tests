import random
import ./level_file
import ./shortening { one_door, plan_of, tiny_level, wandering, words_of }

fn what_is_left(text: Str, words: Str) -> Text {
  words_of(shorten_and_delete(level_file.parse(text), plan_of(words)))
}

test "a self that the plan wins without is deleted, and the rest are shortened" {
  expect what_is_left(one_door, "LLR LL RR") == "L RR"
  expect what_is_left("steps 6\n@*.", ". R RRL.") == "RRL."
}

test "a self is deleted if it was needed only for a visit that's cut" {
  // Self 1 holds b just for self 2, who goes through B after its work.
  expect what_is_left("steps 6\nBa@A*\n  b", "D LLR RR") == "L RR"
}

test "a self stops sooner once the one that it worked for is deleted" {
  expect what_is_left("steps 6\n.a@Aa\n###*", "LL..R ....RR RD") == "L RD"
}

test "a plan that wanders is left with only the selves that it needs" {
  set_time_limit(120s)
  var deleted = 0
  for seed in 0..1000 {
    var rng = random.new(seed)
    map = tiny_level(edit rng)
    found = wandering(edit rng, map)
    kept = shorten_and_delete(map, found)
    expect first_fault(map, kept) is none and kept.last() == found.last()
    for who in 0..kept.size - 1 {
      expect first_fault(map, kept[..who] + kept[who + 1..]) is not none
    }

    deleted += found.size - kept.size
  }

  expect deleted >= 1000
}
