// What `solve` prints.
import server/scenarios { CommandResult, run_command }
import /test/fixtures/written { airlock, handover, labyrinth, spare_time_door_to_door, trap }
import ./main { printed, with_tool, without_count }

test "solve prints the moves and a timeline" with scenarios {
  with_tool(() => {
    result = run_command("solve trap")
    expect result.exit_code == 0 and without_count(result.stdout) == """
      Solved with 2 selves, which is the minimum.

      Moves
        self 1  RR
        self 2  .UUU

      Timeline
        tick    0
        self 1  .Baaa
        self 2  ..bA*
        door A  ##___
        door B  __#__
      """
  })
}

test "solve tells an impossible level from one that it couldn't decide" with scenarios {
  with_tool(() => {
    impossible = run_command("solve -", input: trap.replace("steps 4", "steps 3"))
    expect impossible == printed(
      ["No number of selves can solve this level.", "Tried 3 combinations of runs."],
      exit_code: 1,
    )

    expect run_command("solve trap --steps 3") == impossible
    expect run_command("solve trap --effort 1") == printed(
      [
        "No plan was found. The effort ran out before 2 selves could be ruled out.",
        "Tried 1 combination of runs.",
      ],
      exit_code: 4,
    )
  })
}

test "a deduced plan is printed like any other, with the search's count" with scenarios {
  set_time_limit(120s)
  with_tool(() => {
    expect run_command("solve -", input: spare_time_door_to_door) == CommandResult {
      stdout: """
        Solved with 2 selves, which is the minimum.
        Tried 197,897 combinations of runs.

        Moves
          self 1  .......U
          self 2  L......LL

        Timeline
          tick    0    5
          self 1  ........aa
          self 2  .DDDDDDDB*
          door A  ########__
          door B  ########__
          door C  ##########
          door D  ________##

        """,
    }
  })
}

test "a plan with no pointless moves is printed as it was found" with scenarios {
  with_tool(() => {
    expect run_command("solve -", input: handover) == CommandResult {
      stdout: """
        Solved with 2 selves, which is the minimum.
        Tried 14 combinations of runs.

        Moves
          self 1  ULDDRR
          self 2  RRRRRRR

        Timeline
          tick    0    5
          self 1  ..a...bb
          self 2  ..A...B*
          door A  ##_#####
          door B  ######__

        """,
    }
  })
}

test "a self stays on its switch once its work is done" with scenarios {
  with_tool(() => {
    expect run_command("solve -", input: airlock) == CommandResult {
      stdout: """
        Solved with 4 selves, which is the minimum.
        Tried 25 combinations of runs.

        Moves
          self 1  ULDDRR
          self 2  RRRRRRRDRR
          self 3  RRRRRRRURR
          self 4  RRRRRRRRRRR

        Timeline
          tick    0    5    10
          self 1  ..a...bbbbbb
          self 2  ..A...B...dd
          self 3  ..A...B...cc
          self 4  ..A...B...C*
          door A  ##_#########
          door B  ######______
          door C  ##########__

        """,
    }
  })
}

test "waits that are left at the end go too" with scenarios {
  text = "steps 7\ndoor A = a !b\ndoor B = b !a\n\n#b@A.A\n#aa#B*\n"
  with_tool(() => {
    expect run_command("solve -", input: text) == CommandResult {
      stdout: """
        Solved with 2 selves, which is the minimum.
        Tried 18 combinations of runs.

        Moves
          self 1  D
          self 2  RRRD

        Timeline
          tick    0
          self 1  .aaaa
          self 2  .A.A*
          door A  #____
          door B  #####

        """,
    }
  })
}

test "a self that works more than once keeps its moves up to the last time" with scenarios {
  text = "steps 13\ndoor A = a !b\ndoor B = b !a\n\n#ba@b.BA.B*\n"
  with_tool(() => {
    expect run_command("solve -", input: text) == CommandResult {
      stdout: """
        Solved with 2 selves, which is the minimum.
        Tried 39 combinations of runs.

        Moves
          self 1  LL.R.L
          self 2  RRRRRRR

        Timeline
          tick    0    5
          self 1  .abbaabb
          self 2  .b.BA.B*
          door A  ####__##
          door B  ##__##__

        """,
    }
  })
}

test "several selves of one plan are stopped" with scenarios {
  with_tool(() => {
    expect run_command("solve -", input: labyrinth) == CommandResult {
      stdout: """
        Solved with 7 selves, which is the minimum.
        Tried 235 combinations of runs.

        Moves
          self 1  R............RDLLU.........D
          self 2  ...DUR...RU.....RR.D.UD.U..LLLDDL
          self 3  URRRRDDRRDDLLLLDDLDDD
          self 4  URRRRDDRRDDLLLLDLL
          self 5  URRRRDDRRDDLLLLDDLDDRRRRRRRD....D
          self 6  URRRRDDRRDDLLLLDDLDDD.URRRDR
          self 7  URRRRDDRRDDLLLLDDLDDRRRRRRRUUUURUUUR

        Timeline
          tick    0    5    10   15   20   25   30   35
          self 1  ..............b..a..........aaaaaaaaa
          self 2  ....a.....bccccccAdd..d..dddAc...aaaa
          self 3  ...cAd....B...C....D.eeeeeeeeeeeeeeee
          self 4  ...cAd....B...C...fffffffffffffffffff
          self 5  ...cAd....B...C....D..E...F......hhhh
          self 6  ...cAd....B...C....D.ee..E..ggggggggg
          self 7  ...cAd....B...C....D..E...F.G....H..*
          door A  ####_############_##########_____####
          door B  ##########_###_######################
          door C  ##############_######################
          door D  #####_############__##_##___#########
          door E  ######################_##___#########
          door F  ##################__##_##___#########
          door G  ############################_________
          door H  #################################____

        """,
    }
  })
}

test "a self leaves its switch if it would shut a door by staying" with scenarios {
  with_tool(() => {
    expect run_command("solve -", input: "steps 22\ndoor B = !a\n\n#a@A.B*#\n") == CommandResult {
      stdout: """
        Solved with 2 selves, which is the minimum.
        Tried 8 combinations of runs.

        Moves
          self 1  LR
          self 2  RRRR

        Timeline
          tick    0
          self 1  .a...
          self 2  .A.B*
          door A  #_###
          door B  _#___

        """,
    }
  })
}

test "a self that would shut a door by staying keeps just the moves that it needs" with scenarios {
  // Self 1 has to get off b to let door A open. The search has it step off a too, for nothing.
  text = "steps 22\ndoor A = !b\ndoor B = b\ndoor C = !a !b\nba@A...BA.\nba.A#.CCB*\n"
  with_tool(() => {
    expect run_command("solve -", input: text).stdout
      .contains("\nMoves\n  self 1  LL...R\n  self 2  RRRRRRRD\n\n")
  })
}

test "a plan that isn't known to be the minimum is shortened too" with scenarios {
  text = """
    steps 43
    door A = a !b !g
    door B = b !c
    door C = c
    door D = d
    door E = e
    door F = f e
    door G = g

    #################
    #.c.#...#...#...#
    #b.aA...B...C...#
    #@..#...#..e#..d#
    ##############D##
    #*..#g..#...#...#
    #...G...F...E...#
    #...#...#...#.f.#
    #################
    """
  with_tool(() => {
    expect run_command("solve - --effort 500", input: text) == CommandResult {
      stdout: """
        Solved with 6 selves. The effort ran out before 5 selves could be ruled out.
        Tried 500 combinations of runs.

        Moves
          self 1  RUR...LL..URDU
          self 2  RURRRRRRRRRRRDRR
          self 3  RUR..RRRRRRRRRRDRDDDD
          self 4  RUR.RRRRRRDRR
          self 5  RURRRRRRRRRRRDRDDDLLLLLLLULL
          self 6  RURRRRRRRRRRRDRDDDLLLLLLLLLLLULL

        Timeline
          tick    0    5    10   15   20   25   30
          self 1  ...aaaa.bbb.c.ccccccccccccccccccc
          self 2  ...aA...B...C...ddddddddddddddddd
          self 3  ...aaaA...B...C...D..ffffffffffff
          self 4  ...aaA...B...eeeeeeeeeeeeeeeeeeee
          self 5  ...aA...B...C...D...E...F...ggggg
          self 6  ...aA...B...C...D...E...F...G...*
          door A  ###____##########################
          door B  ########___######################
          door C  ############_#___________________
          door D  ################_________________
          door E  #############____________________
          door F  #####################____________
          door G  ############################_____

        """,
    }
  })
}
