// These tests run the real main on a simulated machine.
import server/scenarios { CommandResult, run_command }
import /test/fixtures/drawn
import /test/fixtures/written {
  airlock, detour, handover, hardest, labyrinth, spare_time_door_to_door, trap,
}

fn with_tool(scene: fn()) {
  scenarios.run(main, autostart: false, files: [("trap", trap)], scene)
}

// The count changes whenever the search is tuned.
fn without_count(output: Str) -> Text {
  output.lines().filter(line => not line.starts_with("Tried ")).join("\n")
}

test "solve prints the moves and a timeline" with scenarios {
  with_tool(() => {
    result = run_command("solve trap")
    expect result.exit_code == 0 and without_count(result.stdout) == """
      Solved with 2 selves, which is the minimum.

      Moves
        self 1  RR
        self 2  .UUU

      Timeline
        tick    0
        self 1  .Baaa
        self 2  ..bA*
        door A  ##___
        door B  __#__
      """
  })
}

test "solve tells an impossible level from one that it couldn't decide" with scenarios {
  with_tool(() => {
    impossible = run_command("solve -", input: trap.replace("steps 4", "steps 3"))
    expect impossible == printed(
      ["No number of selves can solve this level.", "Tried 3 combinations of runs."],
      exit_code: 1,
    )

    expect run_command("solve trap --steps 3") == impossible
    expect run_command("solve trap --effort 1") == printed(
      [
        "No plan was found. The effort ran out before 2 selves could be ruled out.",
        "Tried 1 combination of runs.",
      ],
      exit_code: 4,
    )
  })
}

test "the moves that solve prints are a plan that check accepts" (seed: u32) with scenarios {
  text = drawn.level_needing_help(seed, max_cells: 10, max_steps: 8)
  with_tool(() => {
    solved = run_command("solve - --effort 5000", input: text)
    if solved.exit_code is 1 | 4 { return }

    listing = solved.stdout.split_text("\n\n").get(1) else panic("no moves in {solved.stdout}")
    words = words_in(listing)
    expect run_command("check - {words.join(" ")}", input: text).exit_code == 0
  })
}

test "check accepts a plan that wins" with scenarios {
  with_tool(() => {
    won = CommandResult { stdout: "The plan wins with 2 selves.\n" }
    expect run_command("check trap RR .UUU") == won
    expect run_command("check - RR .UUU", input: trap) == won
  })
}

test "check says why a plan doesn't win" with scenarios {
  with_tool(() => {
    for (moves, reason) in [
      ("RR UUU", "Paradox: self 2 shuts door B on self 1 at tick 1."),
      ("UUU", "Rejected: door A isn't open for self 1 at tick 2."),
      ("UUU RR.....", "Rejected: door A isn't open for self 1 at tick 2."),
      ("RR .L", "Rejected: self 2 walks into a wall at tick 2."),
      ("RR...", "Rejected: self 1 has more moves than the loop's 4 steps."),
      ("RR", "Rejected: the last self isn't on an exit when the clock resets."),
    ] {
      expect run_command("check trap {moves}")
        == CommandResult { exit_code: 1, stdout: "{reason}\n" }
    }
  })
}

fn refusal(message: Str) -> CommandResult {
  CommandResult { exit_code: 2, stderr: "selves: {message}\n" }
}

test "bad input is refused" with scenarios {
  with_tool(() => {
    expect run_command("check x R") == refusal("\"x\": no such file or folder")
    expect run_command("check trap R X") == refusal("self 2 has a move that isn't one of U D L R .")
    expect run_command("check - R", input: "steps 1\n@@")
      == refusal("line 2: the map already has a start")
    expect run_command("solve -", input: "steps 5\n\n#@.\n\n#.*\n")
      == refusal("line 5: the map has already ended, so this would be a second one")
    expect run_command("check trap").exit_code == 2
    expect run_command("solve trap --effort 0").exit_code == 2
  })
}

fn unused_switch(line: Int, switch: Char) -> CommandResult {
  advice = "(a comment starts with //, and a decoy is drawn as .)"
  refusal("line {line}: no door uses switch {switch} {advice}")
}

test "a level with a switch that no door uses isn't solved, clocked or checked" with scenarios {
  with_tool(() => {
    for (text, line, switch) in [
      ("steps 12\n\n# warmup\n#a.@.A.*#\n#########\n", 3, 'w'),
      ("// the first level\nsteps 12\n\n#a.@.A.*#\n// its title\n# tutorial\n", 6, 't'),
      ("steps 9\ndoor A = b\n\n#@ba.A*#\n", 4, 'a'),
      ("steps 9\n\n#@.*#z#\n#b#z###\n", 3, 'z'),
    ] {
      expect run_command("solve -", input: text) == unused_switch(line, switch)
      expect run_command("clock -", input: text) == unused_switch(line, switch)
      expect run_command("check - DRRRUR", input: text) == unused_switch(line, switch)
    }
  })
}

test "a title in a comment isn't part of the map" with scenarios {
  with_tool(() => {
    result = run_command("solve -", input: "steps 12\n\n// warmup\n#a.@.A.*#\n#########\n")
    expect result.exit_code == 0 and without_count(result.stdout) == """
      Solved with 2 selves, which is the minimum.

      Moves
        self 1  LL
        self 2  RRRR

      Timeline
        tick    0
        self 1  ..aaa
        self 2  ..A.*
        door A  ##___
      """
  })
}

test "a door uses a switch that only shuts it" with scenarios {
  with_tool(() => {
    expect run_command("check - RRRR", input: "steps 6\ndoor A = !b\n\n#@b.A*#\n")
      == CommandResult { stdout: "The plan wins with 1 self.\n" }
  })
}

test "a note that's spelled from the level's own switches is a row" with scenarios {
  with_tool(() => {
    expect run_command("check - URRDR", input: "steps 12\ndoor A = a b d\n\n# bad\n#d@A.*#\n")
      == CommandResult { stdout: "The plan wins with 1 self.\n" }
  })
}

test "--steps sets the length of the loop" with scenarios {
  with_tool(() => {
    expect run_command("solve - --steps 5", input: detour) == CommandResult {
      stdout: """
        Solved with 3 selves, which is the minimum.
        Tried 12 combinations of runs.

        Moves
          self 1  DR
          self 2  UL
          self 3  RRRRR

        Timeline
          tick    0    5
          self 1  ..bbbb
          self 2  ..aaaa
          self 3  ..A.B*
          door A  ##____
          door B  ##____

        """,
    }

    expect run_command("check - LDDDRRRRRRUUU --steps 13", input: detour)
      == CommandResult { stdout: "The plan wins with 1 self.\n" }
  })
}

test "--steps gives the same answer as editing the level" with scenarios {
  with_tool(() => {
    for steps in [1, 4, 5, 7, 12, 13, 63] {
      edited = detour.replace("steps 9", "steps {steps}")
      for command in ["solve -", "solve - --effort 3", "check - LDDDRRRRRRUUU"] {
        expect run_command("{command} --steps {steps}", input: detour)
          == run_command(command, input: edited)
      }
    }
  })
}

test "--steps has to be from 1 to 63, and doesn't excuse the level's own line" with scenarios {
  with_tool(() => {
    for command in ["solve -", "check - R"] {
      for steps in ["0", "64", "-1", "x"] {
        result = run_command("{command} --steps {steps}", input: detour)
        expect result.exit_code == 2 and result.stdout == "" and result.stderr.contains("--steps")
      }

      expect run_command("{command} --steps 5", input: "@*")
        == refusal("the level needs a line such as: steps 20")
      expect run_command("{command} --steps 5", input: "steps 64\n@*")
        == refusal("line 1: write steps and a number from 1 to 63")
    }
  })
}

fn printed(lines: [Str], exit_code: Int = 0) -> CommandResult {
  CommandResult { exit_code, stdout: lines.join("\n") + "\n" }
}

test "clock prints the fewest selves for each length of loop" with scenarios {
  with_tool(() => {
    scenarios.write_file("labyrinth", labyrinth)
    expect run_command("clock labyrinth") == printed([
      "1 to 35 steps: no number of selves",
      "36 steps: 7 selves (this level has 36)",
      "37 to 42 steps: 6 selves",
      "43 to 63 steps: 5 selves",
    ])

    expect run_command("clock -", input: detour) == printed([
      "1 to 4 steps: no number of selves",
      "5 to 6 steps: 3 selves",
      "7 to 12 steps: 2 selves (this level has 9)",
      "13 to 63 steps: 1 self",
    ])
  })
}

test "clock succeeds if any length has a plan, even if the level's own has none" with scenarios {
  with_tool(() => {
    expect run_command("clock -", input: "steps 5\n\n#@{".".repeat(62)}*#\n")
      == printed(["1 to 62 steps: no number of selves (this level has 5)", "63 steps: 1 self"])
  })
}

test "clock tells an impossible level from one that it couldn't decide" with scenarios {
  with_tool(() => {
    expect run_command("clock - {each("", "--plans")}", input: "steps 20\n\n#@.Aa*#\n")
      == printed(["1 to 63 steps: no number of selves (this level has 20)"], exit_code: 1)

    undecided = run_command("clock trap --effort 1")
    expect undecided.exit_code == 4
    expect undecided.stdout.starts_with("1 to 3 steps: no number of selves\n")
    expect undecided.stdout.contains(" 63 steps: 1 or more selves, if any, not settled")
  })
}

test "clock says what it knows of each length when the effort runs out" with scenarios {
  with_tool(() => {
    expect run_command("clock - --effort 20 --plans", input: detour) == printed(
      [
        "1 to 4 steps: no number of selves",
        "5 to 6 steps: 3 or more selves, if any, not settled",
        "7 to 9 steps: 2 or more selves, if any, not settled (this level has 9)",
        "10 to 63 steps: 1 or more selves, if any, not settled",
      ],
      exit_code: 4,
    )
  })
}

test "clock refuses what solve does, and --steps too" with scenarios {
  with_tool(() => {
    expect run_command("clock x") == refusal("\"x\": no such file or folder")
    expect run_command("clock -", input: "@*")
      == refusal("the level needs a line such as: steps 20")
    for options in ["--steps 5", "--effort 0", "--effort {(1 << 56) + 1}"] {
      result = run_command("clock trap {options}")
      expect result.exit_code == 2 and result.stdout == ""
    }

    expect run_command("clock trap --effort {1 << 56}").exit_code == 0
  })
}

test "--plans prints a plan for each row's shortest loop" with scenarios {
  with_tool(() => {
    expect run_command("clock - --plans", input: "steps 1\n\n#@.*#\n") == printed([
      "1 step: no number of selves (this level has 1)",
      "2 to 63 steps: 1 self",
      "",
      "Moves for 2 steps",
      "  self 1  RR",
    ])

    expect run_command("clock - --plans", input: "steps 9\n@*") == printed([
      "1 to 63 steps: 1 self (this level has 9)",
      "",
      "Moves for 1 step",
      "  self 1  R",
    ])
  })
}

test "check accepts each row's plan at both ends of that row" with scenarios {
  text = each(detour, labyrinth)
  command = "clock - --effort {each(100, 2000, 100_000)}"
  with_tool(() => {
    sections = run_command("{command} --plans", input: text).stdout.split_text("\n\n").list()
    expect sections[0].lines() == run_command(command, input: text).stdout.lines()

    rows = sections[0].lines()
      .filter(row => not row.contains("no number") and not row.contains("if any"))
    expect sections.size == 1 + rows.size
    for index, row in rows {
      (lengths, some(answer)) = row.cut(':') else panic("no answer in {row}")
      ends = lengths.words().filter_map(word => word.to_int())
      selves =
        answer.cut('(').0.words().filter_map(word => word.to_int()).max() else panic("no number")
      listing = sections[index + 1].lines()
      expect listing[0] == "Moves for {ends[0]} steps" and listing.size == 1 + selves

      words = listing[1..].map(line => line.cut_last(' ').1 else panic("no word"))
      for steps in ends {
        expect run_command("check - {words.join(" ")} --steps {steps}", input: text).exit_code == 0
      }
    }
  })
}

test "a self stays on its switch once its work is done" with scenarios {
  with_tool(() => {
    expect run_command("solve -", input: airlock) == CommandResult {
      stdout: """
        Solved with 4 selves, which is the minimum.
        Tried 25 combinations of runs.

        Moves
          self 1  ULDDRR
          self 2  RRRRRRRDRR
          self 3  RRRRRRRURR
          self 4  RRRRRRRRRRR

        Timeline
          tick    0    5    10
          self 1  ..a...bbbbbb
          self 2  ..A...B...dd
          self 3  ..A...B...cc
          self 4  ..A...B...C*
          door A  ##_#########
          door B  ######______
          door C  ##########__

        """,
    }
  })
}

test "waits that are left at the end go too" with scenarios {
  text = "steps 7\ndoor A = a !b\ndoor B = b !a\n\n#b@A.A\n#aa#B*\n"
  with_tool(() => {
    expect run_command("solve -", input: text) == CommandResult {
      stdout: """
        Solved with 2 selves, which is the minimum.
        Tried 18 combinations of runs.

        Moves
          self 1  D
          self 2  RRRD

        Timeline
          tick    0
          self 1  .aaaa
          self 2  .A.A*
          door A  #____
          door B  #####

        """,
    }
  })
}

test "a self that works more than once keeps its moves up to the last time" with scenarios {
  text = "steps 13\ndoor A = a !b\ndoor B = b !a\n\n#ba@b.BA.B*\n"
  with_tool(() => {
    expect run_command("solve -", input: text) == CommandResult {
      stdout: """
        Solved with 2 selves, which is the minimum.
        Tried 39 combinations of runs.

        Moves
          self 1  LL.R.L
          self 2  RRRRRRR

        Timeline
          tick    0    5
          self 1  .abbaabb
          self 2  .b.BA.B*
          door A  ####__##
          door B  ##__##__

        """,
    }
  })
}

test "several selves of one plan are stopped" with scenarios {
  with_tool(() => {
    expect run_command("solve -", input: labyrinth) == CommandResult {
      stdout: """
        Solved with 7 selves, which is the minimum.
        Tried 235 combinations of runs.

        Moves
          self 1  R............RDLLU.........D
          self 2  ...DUR...RU.....RR.D.UD.U..LLLDDL
          self 3  URRRRDDRRDDLLLLDDLDDD
          self 4  URRRRDDRRDDLLLLDLL
          self 5  URRRRDDRRDDLLLLDDLDDRRRRRRRD....D
          self 6  URRRRDDRRDDLLLLDDLDDD.URRRDR
          self 7  URRRRDDRRDDLLLLDDLDDRRRRRRRUUUURUUUR

        Timeline
          tick    0    5    10   15   20   25   30   35
          self 1  ..............b..a..........aaaaaaaaa
          self 2  ....a.....bccccccAdd..d..dddAc...aaaa
          self 3  ...cAd....B...C....D.eeeeeeeeeeeeeeee
          self 4  ...cAd....B...C...fffffffffffffffffff
          self 5  ...cAd....B...C....D..E...F......hhhh
          self 6  ...cAd....B...C....D.ee..E..ggggggggg
          self 7  ...cAd....B...C....D..E...F.G....H..*
          door A  ####_############_##########_____####
          door B  ##########_###_######################
          door C  ##############_######################
          door D  #####_############__##_##___#########
          door E  ######################_##___#########
          door F  ##################__##_##___#########
          door G  ############################_________
          door H  #################################____

        """,
    }
  })
}

test "a plan with no pointless moves is printed as it was found" with scenarios {
  with_tool(() => {
    expect run_command("solve -", input: handover) == CommandResult {
      stdout: """
        Solved with 2 selves, which is the minimum.
        Tried 14 combinations of runs.

        Moves
          self 1  ULDDRR
          self 2  RRRRRRR

        Timeline
          tick    0    5
          self 1  ..a...bb
          self 2  ..A...B*
          door A  ##_#####
          door B  ######__

        """,
    }
  })
}

test "a plan that isn't known to be the minimum is shortened too" with scenarios {
  text = """
    steps 43
    door A = a !b !g
    door B = b !c
    door C = c
    door D = d
    door E = e
    door F = f e
    door G = g

    #################
    #.c.#...#...#...#
    #b.aA...B...C...#
    #@..#...#..e#..d#
    ##############D##
    #*..#g..#...#...#
    #...G...F...E...#
    #...#...#...#.f.#
    #################
    """
  with_tool(() => {
    expect run_command("solve - --effort 500", input: text) == CommandResult {
      stdout: """
        Solved with 6 selves. The effort ran out before 5 selves could be ruled out.
        Tried 500 combinations of runs.

        Moves
          self 1  RUR...LL..URDU
          self 2  RURRRRRRRRRRRDRR
          self 3  RUR..RRRRRRRRRRDRDDDD
          self 4  RUR.RRRRRRDRR
          self 5  RURRRRRRRRRRRDRDDDLLLLLLLULL
          self 6  RURRRRRRRRRRRDRDDDLLLLLLLLLLLULL

        Timeline
          tick    0    5    10   15   20   25   30
          self 1  ...aaaa.bbb.c.ccccccccccccccccccc
          self 2  ...aA...B...C...ddddddddddddddddd
          self 3  ...aaaA...B...C...D..ffffffffffff
          self 4  ...aaA...B...eeeeeeeeeeeeeeeeeeee
          self 5  ...aA...B...C...D...E...F...ggggg
          self 6  ...aA...B...C...D...E...F...G...*
          door A  ###____##########################
          door B  ########___######################
          door C  ############_#___________________
          door D  ################_________________
          door E  #############____________________
          door F  #####################____________
          door G  ############################_____

        """,
    }
  })
}

test "check still accepts a plan with pointless moves" with scenarios {
  with_tool(() => {
    command = "check - ULDDRRU RRRRRRRDRR RRRRRRRURR RRRRRRRRRRR"
    expect run_command(command, input: airlock)
      == CommandResult { stdout: "The plan wins with 4 selves.\n" }
  })
}

test "a self that would shut a door by staying keeps just the moves that it needs" with scenarios {
  // Self 1 has to get off b to let door A open. The search has it step off a too, for nothing.
  text = "steps 22\ndoor A = !b\ndoor B = b\ndoor C = !a !b\nba@A...BA.\nba.A#.CCB*\n"
  with_tool(() => {
    expect run_command("solve -", input: text).stdout
      .contains("\nMoves\n  self 1  LL...R\n  self 2  RRRRRRRD\n\n")
  })
}

test "a self leaves its switch if it would shut a door by staying" with scenarios {
  with_tool(() => {
    expect run_command("solve -", input: "steps 22\ndoor B = !a\n\n#a@A.B*#\n") == CommandResult {
      stdout: """
        Solved with 2 selves, which is the minimum.
        Tried 8 combinations of runs.

        Moves
          self 1  LR
          self 2  RRRR

        Timeline
          tick    0
          self 1  .a...
          self 2  .A.B*
          door A  #_###
          door B  _#___

        """,
    }
  })
}

test "a deduced plan is printed like any other, with the search's count" with scenarios {
  set_time_limit(120s)
  with_tool(() => {
    expect run_command("solve -", input: spare_time_door_to_door) == CommandResult {
      stdout: """
        Solved with 2 selves, which is the minimum.
        Tried 197,897 combinations of runs.

        Moves
          self 1  .......U
          self 2  L......LL

        Timeline
          tick    0    5
          self 1  ........aa
          self 2  .DDDDDDDB*
          door A  ########__
          door B  ########__
          door C  ##########
          door D  ________##

        """,
    }
  })
}

test "--plans prints shortened plans, whatever the level's own length" with scenarios {
  own = each(24, 1)
  text = airlock.replace("steps 24", "steps {own}")
  (short, long) = if own == 1 { (" (this level has 1)", "") } else { ("", " (this level has 24)") }
  with_tool(() => {
    expect run_command("clock - --plans", input: text) == printed([
      "1 to 10 steps: no number of selves{short}",
      "11 to 63 steps: 4 selves{long}",
      "",
      "Moves for 11 steps",
      "  self 1  ULDDRR",
      "  self 2  RRRRRRRDRR",
      "  self 3  RRRRRRRURR",
      "  self 4  RRRRRRRRRRR",
    ])
  })
}

// Takes the part of a printout that lists the moves, with its heading.
fn words_in(listing: Str) -> List<Text> {
  listing.lines()[1..].map(line => "{line.cut_last(' ').1 else panic("no word in {line}")}")
}

// `check` has to accept the plan, and to reject it once any earlier self is deleted.
fn expect_every_self_needed(text: Str, words: [Text], options: Str = "") {
  expect run_command("check - {words.join(" ")} {options}", input: text).exit_code == 0
  for who in 0..words.size - 1 {
    others = words[..who] + words[who + 1..]
    expect (who, run_command("check - {others.join(" ")} {options}", input: text).exit_code)
      == (who, 1)
  }
}

test "a plan that isn't known to be the minimum has no self that it wins without" with scenarios {
  text = hardest
  with_tool(() => {
    sections = run_command("solve - --effort 100000", input: text).stdout.split_text("\n\n").list()
    words = words_in(sections[1])
    expect sections[0].starts_with("Solved with {words.size} selves")
    expect_every_self_needed(text, words)
  })
}

test "at any effort, a printed plan needs all of its selves, and is counted right" with scenarios {
  set_time_limit(120s)
  with_tool(() => {
    var unsettled = 0
    for seed in 0..120 {
      text = drawn.level(:wide_labyrinth, seed)
      effort = [1000, 3000][seed % 2]
      solved =
        run_command("solve - --effort {effort}", input: text).stdout.split_text("\n\n").list()
      if solved.get(1) is some(listing) {
        words = words_in(listing)
        counts = numbers_in(solved[0].lines()[0])
        expect counts[0] == words.size and counts[1..].all(in_doubt => in_doubt < words.size)
        expect_every_self_needed(text, words)
        unsettled += Int(counts.size > 1)
      }

      clocked = run_command("clock - --plans --effort {3 * effort}", input: text).stdout
      sections = clocked.split_text("\n\n").list()
      for listing in sections[1..] {
        words = words_in(listing)
        steps = numbers_in(listing.lines()[0])[0]
        row = sections[0].lines().first_where(row => row.starts_with("{steps} "))
          else panic("no row")
        counts = numbers_in(row.cut('(').0.cut(':').1 else panic("no answer in {row}"))
        expect counts.last() == words.size and (counts.size == 1 or counts[0] < words.size)
        expect_every_self_needed(text, words, "--steps {steps}")
        unsettled += Int(counts.size > 1)
      }
    }

    expect unsettled >= 15
  })
}

fn numbers_in(line: Str) -> List<Int> { line.words().filter_map(word => word.to_int()) }
