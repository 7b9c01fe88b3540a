// These tests run the real main on a simulated machine.
import server/scenarios { CommandResult, becomes_true, run_command, start_command }
import ./help

fn with_game(scene: fn()) { scenarios.run(main, autostart: false, scene) }

// What the game prints in answer to the input, after its opening screen.
fn answers(input: Str) -> Text {
  opening = run_command("").stdout
  run = run_command("", input: input)
  expect (run.exit_code, run.stderr) == (0, "")
  run.stdout.strip_prefix(opening) else panic("every game begins with the opening screen")
}

test "auction 1 is won by letting Otto have the first squid" with scenarios {
  with_game(() => {
    expect answers("pass buy p p b\n") == """
      Otto takes crate 1 (squid) at 10, and has 16 coins left.
      You take crate 2 (eel) at 8, and have 6 coins left.
      Otto takes crate 3 (cod) at 12, and has 4 coins left.
      Pavel takes crate 4 (eel) at 4, and has 22 coins left.
      You take crate 5 (squid) at 4, and have 2 coins left.

      You let Otto have crate 1 at 10.
      Otto also spent 12 coins on crate 3.
      That left Otto 4 coins, too few to top the 4 that you paid for crate 5.
      Your list is complete, with 2 coins to spare. Dinner is served!
      Type next for another auction.

      """
  })
}

// The lines that explain the win that the moves bring about.
fn explanation_in(auction: Str, moves: Str) -> Text {
  run = run_command(auction, input: "{moves}\n")
  expect (run.exit_code, run.stderr) == (0, "")
  ending = run.stdout.split_text("\n\n").last() else panic("something is printed")
  ending.cut_text("\nYour list is complete").0
}

test "a win is explained by all that the rival spent, before or after the lure" with scenarios {
  set_time_limit(120s)
  with_game(() => {
    expect explanation_in("3", "p p b p b") == """
      You let Yuki have crate 2 at 7.
      Yuki also spent 20 coins on crates 1 and 4.
      That left Yuki 0 coins, too few to top the 6 that you paid for crate 5.
      """
    expect explanation_in("12", "p p p b p p p p b b") == """
      You let Bram have crate 7 at 8.
      Bram also spent 15 coins on crate 1.
      That left Bram 1 coin, too few to top the 6 that you paid for crate 9.
      """
    expect explanation_in("30", "p p p p b p p b b") == """
      You let Dara have crate 2 at 13.
      Dara also spent 10 coins on crate 4.
      That left Dara 0 coins, too few to top the 7 that you paid for crate 8.
      """
    expect explanation_in("170", "p p p p b p b p b") == """
      You let Kofi have crate 3 at 12.
      Kofi also spent 14 coins on crates 2, 4 and 6.
      That left Kofi 0 coins, too few to top the 7 that you paid for crate 9.
      """
  })
}

test "a rival who had bought only the lure isn't said to have spent more" with scenarios {
  set_time_limit(120s)
  with_game(() => {
    // Bram goes on to buy crate 3, which doesn't count.
    expect explanation_in("6", "p b p p p p b b") == """
      You let Bram have crate 1 at 8.
      That left Bram 7 coins, too few to top the 7 that you paid for crate 2.
      """
    expect explanation_in("10", "p p p b p p b p b") == """
      You let Nell have crate 6 at 10.
      That left Nell 7 coins, too few to top the 7 that you paid for crate 7.
      """
  })
}

test "grabbing loses, and a move that can't be made drops the rest of its line" with scenarios {
  with_game(() => {
    expect answers("b b p\n")
      .contains("You can't pay for crate 2, so it's still on the block.\n\nCrate 2 of 5")
    expect answers("b p p p b\n")
      .contains("nothing more to decide.\n\nThe last eel has gone, and you needed it.")
  })
}

test "a rival who has run short isn't said to go above the opening price" with scenarios {
  set_time_limit(120s)
  with_game(() => {
    expect run_command("19", input: "p p b p b p b\n").stdout
      .contains("Kofi   2 coins  bids 2, all they have, but would pay 25 (stubborn)\n")
  })
}

test "a line with a mistake in it makes no move" with scenarios {
  with_game(() => {
    expect answers("p x\n\n")
      .starts_with("I don't know that command. Type help for the list.\nCrate 1 of 5")
  })
}

test "a lost auction can be rewound and won" with scenarios {
  with_game(() => {
    expect answers("b p p p\nrewind\np b p p b\n").ends_with(answers("p b p p b\n"))

    direct = answers("p b p p b\nledger\n")
    from_crate_2 = direct.cut('\n').1 else panic("the first line is the sale of crate 1")
    expect answers("p p p p\nrewind 2\nb p p b\nledger\n").ends_with(from_crate_2)
  })
}

test "undo takes back one sale, even the one that won" with scenarios {
  with_game(() => {
    block = answers("p b p p\n").cut_text("\n\n").1 else panic("a prompt follows the sales")
    expect answers("p b p p b\nundo\n").ends_with("Back to crate 5.\n\n{block}")
  })
}

test "a win that's undone and made again is explained as before" with scenarios {
  with_game(() => {
    ending = answers("p b p p b\n").cut_text("\n\n").1 else panic("a prompt follows the sales")
    expect answers("p b p p b\nundo\nhint\nb\n").ends_with("\n\n{ending}")
  })
}

test "only a crate that has gone can be rewound to" with scenarios {
  with_game(() => {
    expect answers("undo\nrewind\n") == "You're already at the first crate.\n".repeat(2)
    for crate in ["0", "3", "-9223372036854775808"] {
      expect answers("p p\nrewind {crate}\n").ends_with("has gone, up to crate 2.\n")
    }
  })
}

test "a hint says whether the cook can still win, and where it went wrong" with scenarios {
  with_game(() => {
    expect answers("hint\n") == "You can still win from here. Watch Otto's purse.\n"
    expect answers("p p p\nhint\n").ends_with("slipped away at crate 2, so type: rewind 2\n")
    expect answers("p b p p b\nhint\n").ends_with("Type next for another auction.\n")
  })
}

// The hints that the game gives for the input, while the cook can still win.
fn hints_in(auction: Str, input: Str) -> List<Text> {
  run = run_command(auction, input: input)
  expect (run.exit_code, run.stderr) == (0, "")
  run.stdout.lines().filter(line => line.starts_with("You can still win")).map(line => "{line}")
}

fn watch(name: Str) -> Text { "You can still win from here. Watch {name}'s purse." }

test "a hint moves on from a rival whose purse no longer matters" with scenarios {
  set_time_limit(120s)
  with_game(() => {
    expect hints_in("10", "p p p b p p b\nhint\np\nhint\nb\n") == [watch("Bram"), watch("Otto")]
    expect hints_in("6", "p b p p p p b\nhint\n") == [watch("Nell")]
  })
}

test "a hint stays with a rival whose purse matters to the last crate" with scenarios {
  with_game(() => {
    expect hints_in("1", "hint\np b p p\nhint\n") == [watch("Otto"), watch("Otto")]
    expect answers("p b p p\nhint\nrewind\nb\nhint\n")
      .ends_with("\nNo plan wins from here. It slipped away at crate 1, so type: rewind 1\n")
  })
}

test "a hint names nobody when no purse matters" with scenarios {
  set_time_limit(120s)
  with_game(() => {
    expect hints_in("25", "b p p p p b p\nhint\n") == ["You can still win from here."]
  })
}

test "rewinding brings back the earlier hint" with scenarios {
  set_time_limit(120s)
  with_game(() => {
    expect hints_in("28", "hint\np p p b\nhint\nrewind\nhint\n")
      == [watch("Dara"), watch("Otto"), watch("Dara")]
  })
}

test "the player can move between auctions, and leave" with scenarios {
  with_game(() => {
    expect answers("p\nnext\n").contains("=== Auction 2: Line cook ===")
    expect run_command("6").stdout.ends_with(answers("auction 6\n"))
    expect answers("help\n").contains("pass, p")
    expect answers("quit\npass\n") == ""
  })
}

test "the largest number is an auction too, and has no next" with scenarios {
  set_time_limit(120s)
  with_game(() => {
    expect run_command("9223372036854775807", input: "next\n").stdout
      .ends_with("\nThis is the very last auction.\n")
  })
}

test "each line is answered before the next is read" with scenarios {
  with_game(() => {
    process = start_command("")
    expect becomes_true(1s, () => process.stdout().ends_with("Buy at 10, or pass?\n"))
    process.type_text("pass\r\n")
    expect becomes_true(1s, () => process.stdout().ends_with("Buy at 8, or pass?\n"))
    process.close_input()
    expect process.wait_for_exit(1s) == 0
  })
}

test "an auction's number starts at 1" with scenarios {
  with_game(() => {
    expect run_command("0") == CommandResult {
      exit_code: 2,
      stderr: "pricefall: AUCTION must be at least 1 (see --help)\n",
    }
  })
}

const banquet_1 = """
  === Banquet 1 ===
  You start with 35 coins. Your list (*): 3 crab, squid and tuna.

  The crates in order, and the price at which each rival usually takes one:
    Crate  Fish     Nell  Otto  Marta  Kofi
        1  cod         -    14      -     -
        2  tuna *      -    10     13     9
        3  squid *    15     9      -    11
        4  crab *      6     -      6     5
        5  squid *    15     9      -    11
        6  sole        4     -     14     -
        7  tuna *      -    10     13     9
        8  crab *      6     -      6     5
        9  cod         -    14      -     -
       10  crab *      6     -      6     5
       11  crab *      6     -      6     5
       12  tuna *      -    10     13     9
       13  crab *      6     -      6     5
       14  squid *    15     9      -    11

  What the rivals start with, and their tempers:
    Nell   28 coins  jealous: +2 for each crate that you have bought
    Otto   35 coins  stubborn: +4 for each crate denied, until they buy one
    Marta  24 coins  rash: once denied, bids 17 on ANY fish until they buy one
    Kofi   33 coins  anxious: +5 on the last crate of a fish
  Ties go to you, and then to the rivals in this order.
  A rival is denied when they bid on a crate, and you or another rival get it.

  Crate 1 of 14: cod
    Nell   28 coins  doesn't want it
    Otto   35 coins  bids 14
    Marta  24 coins  doesn't want it
    Kofi   33 coins  doesn't want it
    25 24 23 22 21 20 19 18 17 16 15 14!
  Otto reaches for it. You have 35 coins, and need 3 crab, squid and tuna.
  Buy at 14, or pass?

  """

test "banquet 1 is the owner's board, by the option or by the command" with scenarios {
  with_game(() => {
    expect run_command("--banquet").stdout == "{help.welcome}\n\n{banquet_1}"
    expect run_command("--banquet 1") == run_command("--banquet")
    expect answers("p\nbanquet 1\nundo\n")
      == "{answers("p\n")}{banquet_1}You're already at the first crate.\n"
    expect answers("help\n").contains("banquet N")
  })
}

test "a missing or bad number for a banquet changes nothing" with scenarios {
  with_game(() => {
    passed = answers("p\n")
    block = passed.cut_text("\n\n").1 else panic("a prompt follows the sales")
    advice = "Type banquet and a number from 1 up, as in: banquet 3\n"
    expect answers("p\nbanquet\nbanquet 0\nbanquet two\nbanquet 1 2\n\n")
      == passed + advice.repeat(4) + block
    expect run_command("--banquet 0") == run_command("0")
  })
}

test "next stays among the banquets, until the player goes back to the auctions" with scenarios {
  set_time_limit(120s)
  with_game(() => {
    second = answers("banquet 2\n")
    expect second.starts_with("=== Banquet 2 ===\n")
    expect run_command("--banquet 2").stdout.ends_with(second)
    expect answers("banquet 1\nnext\n") == banquet_1 + second
    expect answers("banquet 1\nauction 1\np b p p b\nnext\n")
      .ends_with(answers("p b p p b\nnext\n"))
    expect run_command("--banquet 9223372036854775807", input: "next\n").stdout
      .ends_with("\nThis is the very last banquet.\n")
  })
}

// What the game prints in answer to the input, after opening banquet 1.
fn banquet_answers(input: Str) -> Text {
  run = run_command("--banquet", input: input)
  expect (run.exit_code, run.stderr) == (0, "")
  run.stdout.cut_text(banquet_1).1 else panic("the game begins with the board")
}

test "a win at a banquet is explained for every rival who overspent" with scenarios {
  with_game(() => {
    expect banquet_answers("p p p b p p b p p b b p p b\n") == """
      Otto takes crate 1 (cod) at 14, and has 21 coins left.
      Marta takes crate 2 (tuna) at 13, and has 11 coins left.
      Nell takes crate 3 (squid) at 15, and has 13 coins left.
      You take crate 4 (crab) at 6, and have 29 coins left.
      Otto takes crate 5 (squid) at 17, and has 4 coins left.
      Marta takes crate 6 (sole) at 11, and has 0 coins left.
      You take crate 7 (tuna) at 9, and have 20 coins left.
      Nell takes crate 8 (crab) at 10, and has 3 coins left.
      Otto takes crate 9 (cod) at 4, and has 0 coins left.
      You take crate 10 (crab) at 5, and have 15 coins left.
      You take crate 11 (crab) at 5, and have 10 coins left.
      Kofi takes crate 12 (tuna) at 14, and has 19 coins left.
      Kofi takes crate 13 (crab) at 10, and has 9 coins left.
      You take crate 14 (squid) at 9, and have 1 coin left.

      You let Marta have crate 2 at 13.
      Marta also spent 11 coins on crate 6.
      That left Marta 0 coins, too few to top the 9 that you paid for crate 7.

      You let Otto have crate 5 at 17.
      Otto also spent 14 coins on crate 1.
      That left Otto 4 coins, too few to top the 9 that you paid for crate 7.

      You let Nell have crate 8 at 10.
      Nell also spent 15 coins on crate 3.
      That left Nell 3 coins, too few to top the 5 that you paid for crate 10.
      Your list is complete, with 1 coin to spare. Dinner is served!
      Type next for another banquet.

      """
  })
}

test "passing a crate with none to spare loses a banquet, and a rewind rescues it" with scenarios {
  with_game(() => {
    expect banquet_answers("p p p p p p p p p\np\nhint\nrewind 4\nb\nledger\n") == """
      Otto takes crate 1 (cod) at 14, and has 21 coins left.
      Marta takes crate 2 (tuna) at 13, and has 11 coins left.
      Nell takes crate 3 (squid) at 15, and has 13 coins left.
      Nell takes crate 4 (crab) at 6, and has 7 coins left.
      Otto takes crate 5 (squid) at 17, and has 4 coins left.
      Marta takes crate 6 (sole) at 11, and has 0 coins left.
      Kofi takes crate 7 (tuna) at 9, and has 24 coins left.
      Nell takes crate 8 (crab) at 6, and has 1 coin left.
      Otto takes crate 9 (cod) at 4, and has 0 coins left.

      Crate 10 of 14: crab, on your list, and none to spare
        Nell     1 coin  bids 1, all they have, but would pay 6
        Otto    0 coins  doesn't want it
        Marta   0 coins  wants it, but is broke
        Kofi   24 coins  bids 5
        25 24 23 22 21 20 19 18 17 16 15 14 13 12 11 10 9 8 7 6 5!
      Kofi reaches for it. You have 35 coins, and need 3 crab, squid and tuna.
      Buy at 5, or pass?
      Kofi takes crate 10 (crab) at 5, and has 19 coins left.

      Only 2 crates of crab are left, and you need 3.
      Type rewind to try another plan, or ask for a hint.
      No plan wins from here. It slipped away at crate 4, so type: rewind 4
      Back to crate 4.

      Crate 4 of 14: crab, on your list
        Nell   13 coins  bids 6
        Otto   21 coins  doesn't want it
        Marta  11 coins  bids 6
        Kofi   33 coins  bids 5
        25 24 23 22 21 20 19 18 17 16 15 14 13 12 11 10 9 8 7 6!
      Nell reaches for it. You have 35 coins, and need 3 crab, squid and tuna.
      Buy at 6, or pass?
      You take crate 4 (crab) at 6, and have 29 coins left.

      Crate 5 of 14: squid, on your list
        Nell   13 coins  bids 13, all they have, but would pay 17 (jealous)
        Otto   21 coins  bids 17 (stubborn)
        Marta  11 coins  bids 11, all they have, but would pay 17 (rash)
        Kofi   33 coins  bids 11
        25 24 23 22 21 20 19 18 17!
      Otto reaches for it. You have 29 coins, and need 2 crab, squid and tuna.
      Buy at 17, or pass?
      The ledger, with everyone's coins after each sale:
        Crate  Fish   Buyer  Price  You  Nell  Otto  Marta  Kofi
                                     35    28    35     24    33
            1  cod    Otto      14   35    28    21     24    33
            2  tuna   Marta     13   35    28    21     11    33
            3  squid  Nell      15   35    13    21     11    33
            4  crab   You        6   29    13    21     11    33

      """
  })
}

test "one crate left is too few for two, and the last crate needed is just the last one"
    with scenarios {
  with_game(() => {
    expect banquet_answers("p p p b p p b p p p\np\nhint\nundo\nb\np\n") == """
      Otto takes crate 1 (cod) at 14, and has 21 coins left.
      Marta takes crate 2 (tuna) at 13, and has 11 coins left.
      Nell takes crate 3 (squid) at 15, and has 13 coins left.
      You take crate 4 (crab) at 6, and have 29 coins left.
      Otto takes crate 5 (squid) at 17, and has 4 coins left.
      Marta takes crate 6 (sole) at 11, and has 0 coins left.
      You take crate 7 (tuna) at 9, and have 20 coins left.
      Nell takes crate 8 (crab) at 10, and has 3 coins left.
      Otto takes crate 9 (cod) at 4, and has 0 coins left.
      Kofi takes crate 10 (crab) at 5, and has 28 coins left.

      Crate 11 of 14: crab, on your list, and none to spare
        Nell    3 coins  bids 3, all they have, but would pay 10 (jealous)
        Otto    0 coins  doesn't want it
        Marta   0 coins  wants it, but is broke
        Kofi   28 coins  bids 5
        25 24 23 22 21 20 19 18 17 16 15 14 13 12 11 10 9 8 7 6 5!
      Kofi reaches for it. You have 20 coins, and need 2 crab and squid.
      Buy at 5, or pass?
      Kofi takes crate 11 (crab) at 5, and has 23 coins left.

      Only 1 crate of crab is left, and you need 2.
      Type rewind to try another plan, or ask for a hint.
      No plan wins from here. It slipped away at crate 10, so type: rewind 10
      Back to crate 11.

      Crate 11 of 14: crab, on your list, and none to spare
        Nell    3 coins  bids 3, all they have, but would pay 10 (jealous)
        Otto    0 coins  doesn't want it
        Marta   0 coins  wants it, but is broke
        Kofi   28 coins  bids 5
        25 24 23 22 21 20 19 18 17 16 15 14 13 12 11 10 9 8 7 6 5!
      Kofi reaches for it. You have 20 coins, and need 2 crab and squid.
      Buy at 5, or pass?
      You take crate 11 (crab) at 5, and have 15 coins left.

      Crate 12 of 14: tuna
        Nell    3 coins  doesn't want it
        Otto    0 coins  wants it, but is broke
        Marta   0 coins  wants it, but is broke
        Kofi   28 coins  bids 14 (anxious)
        25 24 23 22 21 20 19 18 17 16 15 14!
      Kofi reaches for it. You have 15 coins, and need crab and squid.
      Buy at 14, or pass?
      Kofi takes crate 12 (tuna) at 14, and has 14 coins left.

      Crate 13 of 14: crab, on your list, and the last one
        Nell    3 coins  bids 3, all they have, but would pay 12 (jealous)
        Otto    0 coins  doesn't want it
        Marta   0 coins  wants it, but is broke
        Kofi   14 coins  bids 10 (anxious)
        25 24 23 22 21 20 19 18 17 16 15 14 13 12 11 10!
      Kofi reaches for it. You have 15 coins, and need crab and squid.
      Buy at 10, or pass?

      """
  })
}

test "a banquet's hint moves on to the next rival who overspent" with scenarios {
  with_game(() => {
    expect banquet_answers("hint\np p p b p p b p p b b p p\nhint\np\nhint\n") == """
      You can still win from here. Watch Marta's purse.
      Otto takes crate 1 (cod) at 14, and has 21 coins left.
      Marta takes crate 2 (tuna) at 13, and has 11 coins left.
      Nell takes crate 3 (squid) at 15, and has 13 coins left.
      You take crate 4 (crab) at 6, and have 29 coins left.
      Otto takes crate 5 (squid) at 17, and has 4 coins left.
      Marta takes crate 6 (sole) at 11, and has 0 coins left.
      You take crate 7 (tuna) at 9, and have 20 coins left.
      Nell takes crate 8 (crab) at 10, and has 3 coins left.
      Otto takes crate 9 (cod) at 4, and has 0 coins left.
      You take crate 10 (crab) at 5, and have 15 coins left.
      You take crate 11 (crab) at 5, and have 10 coins left.
      Kofi takes crate 12 (tuna) at 14, and has 19 coins left.
      Kofi takes crate 13 (crab) at 10, and has 9 coins left.

      Crate 14 of 14: squid, on your list, and the last one
        Nell   3 coins  bids 3, all they have, but would pay 23 (jealous)
        Otto   0 coins  wants it, but is broke
        Marta  0 coins  doesn't want it
        Kofi   9 coins  bids 9, all they have, but would pay 16 (anxious)
        25 24 23 22 21 20 19 18 17 16 15 14 13 12 11 10 9!
      Kofi reaches for it. You have 10 coins, and need squid.
      Buy at 9, or pass?
      You can still win from here. Watch Nell's purse.
      Kofi takes crate 14 (squid) at 9, and has 0 coins left.

      The last squid has gone, and you needed it.
      Type rewind to try another plan, or ask for a hint.
      No plan wins from here. It slipped away at crate 14, so type: rewind 14

      """
  })
}

test "a line of moves at a banquet stops at a crate that the cook can't pay for" with scenarios {
  with_game(() => {
    expect banquet_answers("p b p b p p p b p b b\n") == """
      Otto takes crate 1 (cod) at 14, and has 21 coins left.
      You take crate 2 (tuna) at 13, and have 22 coins left.
      Nell takes crate 3 (squid) at 17, and has 11 coins left.
      You take crate 4 (crab) at 17, and have 5 coins left.
      Otto takes crate 5 (squid) at 17, and has 4 coins left.
      Marta takes crate 6 (sole) at 17, and has 7 coins left.
      Kofi takes crate 7 (tuna) at 9, and has 24 coins left.
      You can't pay for crate 8, so it's still on the block.

      Crate 8 of 14: crab, on your list
        Nell   11 coins  bids 10 (jealous)
        Otto    4 coins  doesn't want it
        Marta   7 coins  bids 7, all they have, but would pay 17 (rash)
        Kofi   24 coins  bids 5
        25 24 23 22 21 20 19 18 17 16 15 14 13 12 11 10!
      Nell reaches for it. You have 5 coins, and need 2 crab and squid.
      You can't pay 10, so pass.

      """
  })
}

test "a crate beyond the list's count isn't needed, and fills no other gap" with scenarios {
  with_game(() => {
    expect banquet_answers("p b p p p p\nb\n") == """
      Otto takes crate 1 (cod) at 14, and has 21 coins left.
      You take crate 2 (tuna) at 13, and have 22 coins left.
      Nell takes crate 3 (squid) at 17, and has 11 coins left.
      Marta takes crate 4 (crab) at 17, and has 7 coins left.
      Otto takes crate 5 (squid) at 17, and has 4 coins left.
      Marta takes crate 6 (sole) at 7, and has 0 coins left.

      Crate 7 of 14: tuna
        Nell   11 coins  doesn't want it
        Otto    4 coins  bids 4, all they have, but would pay 10
        Marta   0 coins  wants it, but is broke
        Kofi   33 coins  bids 9
        25 24 23 22 21 20 19 18 17 16 15 14 13 12 11 10 9!
      Kofi reaches for it. You have 22 coins, and need 3 crab and squid.
      Buy at 9, or pass?
      You take crate 7 (tuna) at 9, and have 13 coins left.

      Crate 8 of 14: crab, on your list
        Nell   11 coins  bids 10 (jealous)
        Otto    4 coins  doesn't want it
        Marta   0 coins  wants it, but is broke
        Kofi   33 coins  bids 5
        25 24 23 22 21 20 19 18 17 16 15 14 13 12 11 10!
      Nell reaches for it. You have 13 coins, and need 3 crab and squid.
      Buy at 10, or pass?

      """
  })
}

// What the game prints in answer to the line, once the moves have been made.
fn answer_after(arguments: Str, moves: Str, line: Str) -> Text {
  before = run_command(arguments, input: "{moves}\n").stdout
  run = run_command(arguments, input: "{moves}\n{line}\n")
  expect (run.exit_code, run.stderr) == (0, "")
  run.stdout.strip_prefix(before) else panic("the same moves print the same")
}

fn hint_more_after(arguments: Str, moves: Str) -> Text {
  answer_after(arguments, moves, "hint more")
}

const no_target = "There's no target for now."

test "hint more adds a target up to its crate, however often it's asked" with scenarios {
  with_game(() => {
    target = "{watch("Otto")}\nGet Otto down to 4 coins by crate 5.\n"
    expect answers("hint more\nhint\n") == "{target}{watch("Otto")}\n"
    expect answer_after("1", "p b p p", "hint more\nhint more")
      == "{watch("Otto")}\nOtto is already down to 4 coins, low enough for crate 5.\n".repeat(2)
    expect hint_more_after("1", "p p p p\nhint more\nrewind 2") == target
    expect answers("help\n").contains("\nhint more ")
  })
}

test "a target can be a single coin, or several crates away" with scenarios {
  set_time_limit(120s)
  with_game(() => {
    expect answer_after("12", "", "  HINT   More ")
      == "{watch("Bram")}\nGet Bram down to 1 coin by crate 9.\n"
    expect hint_more_after("10", "p p p b")
      == "{watch("Nell")}\nGet Nell down to 7 coins by crate 7.\n"
  })
}

test "at a banquet, each rival who explains the win has a target" with scenarios {
  set_time_limit(120s)
  with_game(() => {
    for moves in ["", "p p p b", "p p p b b\nrewind 5"] {
      expect hint_more_after("--banquet 1", moves)
        == "{watch("Marta")}\nGet Marta down to 0 coins by crate 7.\n"
    }

    expect hint_more_after("--banquet 173", "")
      == "{watch("Ines")}\nGet Ines down to 3 coins by crate 7.\n"
    expect hint_more_after("--banquet 173", "p b p p p p b p b b p")
      == "{watch("Yuki")}\nGet Yuki down to 0 coins by crate 14.\n"
  })
}

test "hint more has no target for another rival, or for nobody" with scenarios {
  set_time_limit(120s)
  with_game(() => {
    expect hint_more_after("10", "p p p b p p b") == "{watch("Bram")}\n{no_target}\n"
    expect hint_more_after("25", "b p p p p b p") == "You can still win from here.\n{no_target}\n"
  })
}

test "hint more adds nothing when no plan wins, or after a win" with scenarios {
  with_game(() => {
    expect hint_more_after("1", "p p p p")
      == "No plan wins from here. It slipped away at crate 2, so type: rewind 2\n"
    expect hint_more_after("--banquet 1", "p p p b b")
      == "No plan wins from here. It slipped away at crate 5, so type: rewind 5\n"
    expect hint_more_after("1", "p b p p b") == answers("p b p p b\n").cut_text("\n\n").1
  })
}

test "a target whose crate has gone isn't given, until a rewind brings it back" with scenarios {
  set_time_limit(120s)
  with_game(() => {
    // Bram is down to 7 coins already, and now has to spend those too.
    expect hint_more_after("6", "p b") == "{watch("Bram")}\n{no_target}\n"
    expect hint_more_after("6", "p b\nundo")
      == "{watch("Bram")}\nBram is already down to 7 coins, low enough for crate 2.\n"

    // Nell's crate was 10, and has gone by the time that a hint first names her.
    expect hint_more_after("--banquet 1", "p p p b p p b p p b b p p")
      == "{watch("Nell")}\n{no_target}\n"
  })
}

// Types the input a line at a time, and returns the whole answer to each `hint` and `hint more`.
fn advice_in(arguments: Str, input: Str) -> List<Text> {
  process = start_command(arguments)
  expect becomes_true(1s, () => not process.stdout().is_empty())

  var advice = List<Text>()
  for line in input.lines() {
    seen = process.stdout().size
    process.type_text("{line}\n")
    expect becomes_true(1s, () => process.stdout().size > seen)
    if line.starts_with("hint") { advice.push(process.stdout()[seen..].trim_suffix("\n")) }
  }

  process.close_input()
  expect process.wait_for_exit(1s) == 0
  advice
}

test "a target that's already met says so, up to its crate and until a rewind" with scenarios {
  set_time_limit(120s)
  with_game(() => {
    to_do = "{watch("Marta")}\nGet Marta down to 4 coins by crate 7."
    done = "{watch("Marta")}\nMarta is already down to 4 coins, low enough for crate 7."
    expect advice_in("22", "hint more\np p p\nhint more\np b p\nhint more\nrewind\nhint more\n")
      == [to_do, done, done, to_do]
    expect advice_in("39", "p p p\nhint more\nhint\nundo\nhint more\n") == [
      "{watch("Kofi")}\nKofi is already down to 1 coin, low enough for crate 7.",
      watch("Kofi"),
      "{watch("Kofi")}\nGet Kofi down to 1 coin by crate 7.",
    ]
  })
}

test "a hint moves on from an empty purse, and so does the target" with scenarios {
  set_time_limit(120s)
  with_game(() => {
    input = "p p b\nhint more\np\nhint\nhint more\np p p b p p\nhint more\n"
    expect advice_in("--banquet 11", input) == [
      "{watch("Pavel")}\nGet Pavel down to 0 coins by crate 8.",
      watch("Yuki"),
      "{watch("Yuki")}\nGet Yuki down to 13 coins by crate 8.",
      "{watch("Otto")}\nGet Otto down to 5 coins by crate 13.",
    ]
  })
}

test "a hint names nobody when only an empty purse matters" with scenarios {
  set_time_limit(120s)
  with_game(() => {
    expect advice_in("3", "p p b p\nhint\n") == ["You can still win from here."]
  })
}

test "a cook who can't pay is told to pass, has to type it, and can take it back" with scenarios {
  with_game(() => {
    block = """
      Crate 1 of 6: crab, on your list
        Yuki  19 coins  bids 12
        Bram  24 coins  bids 13
        25 24 23 22 21 20 19 18 17 16 15 14 13!
      Bram reaches for it. You have 12 coins, and need crab and tuna.
      You can't pay 13, so pass.
      """
    run = run_command("2", input: "rewind\nb\nhint\np\nundo\n")
    expect run.stdout.cut_text("another rival get it.\n\n").1 == """
      {block}
      You're already at the first crate.
      You can't pay for crate 1, so it's still on the block.

      {block}
      You can still win from here. Watch Yuki's purse.
      Bram takes crate 1 (crab) at 13, and has 11 coins left.

      Crate 2 of 6: hake
        Yuki  19 coins  doesn't want it
        Bram  11 coins  bids 11, all they have, but would pay 14
        25 24 23 22 21 20 19 18 17 16 15 14 13 12 11!
      Bram reaches for it. You have 12 coins, and need crab and tuna.
      Buy at 11, or pass?
      Back to crate 1.

      {block}

      """
  })
}

test "hint more says that there's no target once its crate has gone" with scenarios {
  set_time_limit(120s)
  with_game(() => {
    expect advice_in("6", "p\nhint more\nb\nhint more\nhint\n") == [
      "{watch("Bram")}\nBram is already down to 7 coins, low enough for crate 2.",
      "{watch("Bram")}\n{no_target}",
      watch("Bram"),
    ]

    marta = "{watch("Marta")}\nGet Marta down to 0 coins by crate 7."
    otto = "{watch("Otto")}\n{no_target}"
    input = "p p p b p\nhint more\np b\nhint\nhint more\np\nhint more\nrewind 6\nhint more\n"
    expect advice_in("--banquet", input) == [marta, watch("Otto"), otto, otto, marta]
  })
}

test "hint more says that there's no target only while there's a win to play for" with scenarios {
  set_time_limit(120s)
  with_game(() => {
    expect advice_in("7", "p p\nhint more\np\nhint more\np\nhint more\n") == [
      "{watch("Marta")}\nGet Marta down to 0 coins by crate 5.",
      "{watch("Bram")}\n{no_target}",
      "No plan wins from here. It slipped away at crate 4, so type: rewind 4",
    ]

    win = """
      You let Yuki have crate 2 at 7.
      Yuki also spent 20 coins on crates 1 and 4.
      That left Yuki 0 coins, too few to top the 6 that you paid for crate 5.
      Your list is complete, with 0 coins to spare. Dinner is served!
      Type next for another auction.
      """
    expect advice_in("3", "p p b p\nhint\nhint more\nb\nhint more\n")
      == ["You can still win from here.", "You can still win from here.\n{no_target}", win]
  })
}
