// These tests run the real main on a simulated machine.
import server/scenarios { CommandResult, becomes_true, run_command, start_command, wait }
import ./help

fn with_game(scene: fn()) { scenarios.run(main, autostart: false, scene) }

// A line that was typed, and all that the game printed in answer, without the last newline.
data Exchange { line: Text, answer: Text }
data Sitting { opening: Text, exchanges: List<Exchange> }

// Runs the game, and types the lines one at a time. It has to end well, and to print just the same
// when the lines are piped in all at once.
fn sitting(arguments: Str, lines: [Str]) -> Sitting {
  process = start_command(arguments)
  wait(10ms)
  var game = Sitting { opening: without_last_newline(process.stdout()), exchanges: [] }
  for line in lines {
    seen = process.stdout().size
    process.type_text("{line}\n")
    wait(10ms)
    game.exchanges.push(Exchange { line, answer: without_last_newline(process.stdout()[seen..]) })
  }

  stdout = process.stdout()
  process.close_input()
  expect process.wait_for_exit(1s) == 0
  expect run_command(arguments, input: lines.map(line => "{line}\n").join(""))
    == CommandResult { stdout }
  game
}

fn without_last_newline(printed: Str) -> Text {
  expect printed.is_empty() or (printed.ends_with("\n") and printed != "\n")
  printed.trim_suffix("\n")
}

fn Sitting.answers(self) -> List<Text> { @exchanges.map(exchange => exchange.answer) }

fn Sitting.last_answer(self) -> Text { @exchanges[@exchanges.size - 1].answer }

// What follows the sales in the last answer: the next crate, the win or the loss.
fn Sitting.prompt(self) -> Text {
  @last_answer().cut_text("\n\n").1 else panic("a prompt follows the sales")
}

// The answer to each `hint` and `hint more`.
fn Sitting.hints(self) -> List<Text> {
  @exchanges.filter(exchange => exchange.line.starts_with("hint")).map(exchange => exchange.answer)
}

// --- Starting, changing auctions and leaving ---

test "each line is answered before the next is read" with scenarios {
  with_game(() => {
    process = start_command("")
    expect becomes_true(1s, () => process.stdout().ends_with("Buy at 10, or pass?\n"))
    process.type_text("pass\r\n")
    expect becomes_true(1s, () => process.stdout().ends_with("Buy at 8, or pass?\n"))
    process.close_input()
    expect process.wait_for_exit(1s) == 0
  })
}

test "an auction's number starts at 1" with scenarios {
  with_game(() => {
    expect run_command("0") == CommandResult {
      exit_code: 2,
      stderr: "pricefall: AUCTION must be at least 1 (see --help)\n",
    }
  })
}

test "the player can move between auctions, and leave" with scenarios {
  with_game(() => {
    expect sitting("", ["p", "next"]).last_answer().starts_with("=== Auction 2: Line cook ===")
    expect sitting("6", []).opening
      == "{help.welcome}\n\n{sitting("", ["auction 6"]).last_answer()}"
    expect sitting("", ["help"]).last_answer().contains("pass, p")
    expect sitting("", ["quit", "pass"]).answers() == ["", ""]
  })
}

test "the largest number is an auction too, and has no next" with scenarios {
  set_time_limit(120s)
  with_game(() => {
    expect sitting("9223372036854775807", ["next"]).last_answer()
      == "This is the very last auction."
  })
}

test "banquet 1 is the owner's board, by the option or by the command" with scenarios {
  with_game(() => {
    answers = sitting("", ["p", "banquet 1", "undo"]).answers()
    expect answers[1].lines()[..2]
      == ["=== Banquet 1 ===", "You start with 35 coins. Your list (*): 3 crab, squid and tuna."]
    expect answers[2] == "You're already at the first crate."
    expect sitting(each("--banquet", "--banquet 1"), []).opening == "{help.welcome}\n\n{answers[1]}"
    expect sitting("", ["help"]).last_answer().contains("banquet N")
  })
}

test "a missing or bad number for a banquet changes nothing" with scenarios {
  with_game(() => {
    answers = sitting("", ["p", "banquet", "banquet 0", "banquet two", "banquet 1 2", ""]).answers()
    for answer in answers[1..5] {
      expect answer == "Type banquet and a number from 1 up, as in: banquet 3"
    }

    expect answers[5] == sitting("", ["p"]).prompt()
    expect run_command("--banquet 0") == run_command("0")
  })
}

test "next stays among the banquets, until the player goes back to the auctions" with scenarios {
  set_time_limit(120s)
  with_game(() => {
    second = sitting("", ["banquet 2"]).last_answer()
    expect second.starts_with("=== Banquet 2 ===\n")
    expect sitting("--banquet 2", []).opening.ends_with(second)
    expect sitting("", ["banquet 1", "next"]).last_answer() == second
    expect sitting("", ["banquet 1", "auction 1", "p b p p b", "next"]).answers()[2..]
      == sitting("", ["p b p p b", "next"]).answers()
    expect sitting("--banquet 9223372036854775807", ["next"]).last_answer()
      == "This is the very last banquet."
  })
}

// --- Buying, passing and losing ---

test "a line with a mistake in it makes no move" with scenarios {
  with_game(() => {
    answers = sitting("", ["p x", ""]).answers()
    expect answers[0] == "I don't know that command. Type help for the list."
    expect answers[1].starts_with("Crate 1 of 5")
  })
}

test "grabbing loses, and a move that can't be made drops the rest of its line" with scenarios {
  with_game(() => {
    expect sitting("", ["b b p"])
      .last_answer()
      .contains("You can't pay for crate 2, so it's still on the block.\n\nCrate 2 of 5")
    expect sitting("", ["b p p p b"])
      .last_answer()
      .contains("nothing more to decide.\n\nThe last eel has gone, and you needed it.")
  })
}

test "a line of moves at a banquet stops at a crate that the cook can't pay for" with scenarios {
  with_game(() => {
    game = sitting("--banquet", ["p b p b p p p b p b b"])
    expect game.last_answer()
      .contains("\nYou can't pay for crate 8, so it's still on the block.\n\nCrate 8 of 14")
    expect game.prompt().ends_with("\nYou can't pay 10, so pass.")
  })
}

test "a cook who can't pay is told to pass, has to type it, and can take it back" with scenarios {
  with_game(() => {
    game = sitting("2", ["b", "hint", "p", "undo"])
    answers = game.answers()
    expect game.opening.ends_with("\nYou can't pay 13, so pass.")
    expect answers[0].starts_with("You can't pay for crate 1, so it's still on the block.\n")
    expect answers[1] == watch("Yuki")
    expect answers[2].starts_with("Bram takes crate 1 (crab) at 13")
    expect answers[3].ends_with("\nYou can't pay 13, so pass.")
  })
}

test "a rival who has run short isn't said to go above the opening price" with scenarios {
  set_time_limit(120s)
  with_game(() => {
    expect sitting("19", ["p p b p b p b"])
      .prompt()
      .contains("Kofi   2 coins  bids 2, all they have, but would pay 25 (stubborn)\n")
  })
}

test "a crate beyond the list's count isn't needed, and fills no other gap" with scenarios {
  with_game(() => {
    // The cook has bought the list's one tuna at crate 2, and now buys another.
    answers = sitting("--banquet", ["p b p p p p", "b"]).answers()
    expect answers[0].contains("\nCrate 7 of 14: tuna\n")
    for answer in answers { expect answer.contains(", and need 3 crab and squid.\n") }
  })
}

test "passing a crate with none to spare loses a banquet, and a rewind rescues it" with scenarios {
  with_game(() => {
    answers = sitting("--banquet", ["p p p p p p p p p", "p", "hint", "rewind 4", "b"]).answers()
    expect answers[0].contains("\nCrate 10 of 14: crab, on your list, and none to spare\n")
    expect answers[1].contains("\nOnly 2 crates of crab are left, and you need 3.\n")
    expect answers[2] == slipped_away(4)
    expect answers[4].starts_with("You take crate 4 (crab) at 6")
  })
}

test "one crate left is too few for two, and the last crate needed is just the last one"
    with scenarios {
  with_game(() => {
    answers = sitting("--banquet", ["p p p b p p b p p p", "p", "undo", "b p"]).answers()
    expect answers[1].contains("\nOnly 1 crate of crab is left, and you need 2.\n")
    expect answers[3].contains("\nCrate 13 of 14: crab, on your list, and the last one\n")
  })
}

// --- Explaining a win ---

test "auction 1 is won by letting Otto have the first squid" with scenarios {
  with_game(() => {
    expect sitting("", ["pass buy p p b"]).last_answer() == """
      Otto takes crate 1 (squid) at 10, and has 16 coins left.
      You take crate 2 (eel) at 8, and have 6 coins left.
      Otto takes crate 3 (cod) at 12, and has 4 coins left.
      Pavel takes crate 4 (eel) at 4, and has 22 coins left.
      You take crate 5 (squid) at 4, and have 2 coins left.

      You let Otto have crate 1 at 10.
      Otto also spent 12 coins on crate 3.
      That left Otto 4 coins, too few to top the 4 that you paid for crate 5.
      Your list is complete, with 2 coins to spare. Dinner is served!
      Type next for another auction.
      """
  })
}

test "a win is explained by all that the rival spent, before or after the lure" with scenarios {
  set_time_limit(120s)
  with_game(() => {
    expect sitting("3", ["p p b p b"]).prompt().starts_with("""
      You let Yuki have crate 2 at 7.
      Yuki also spent 20 coins on crates 1 and 4.
      That left Yuki 0 coins, too few to top the 6 that you paid for crate 5.
      Your list is complete
      """)
    expect sitting("12", ["p p p b p p p p b b"]).prompt().starts_with("""
      You let Bram have crate 7 at 8.
      Bram also spent 15 coins on crate 1.
      That left Bram 1 coin, too few to top the 6 that you paid for crate 9.
      Your list is complete
      """)
    expect sitting("30", ["p p p p b p p b b"]).prompt().starts_with("""
      You let Dara have crate 2 at 13.
      Dara also spent 10 coins on crate 4.
      That left Dara 0 coins, too few to top the 7 that you paid for crate 8.
      Your list is complete
      """)
    expect sitting("170", ["p p p p b p b p b"]).prompt().starts_with("""
      You let Kofi have crate 3 at 12.
      Kofi also spent 14 coins on crates 2, 4 and 6.
      That left Kofi 0 coins, too few to top the 7 that you paid for crate 9.
      Your list is complete
      """)
  })
}

test "a rival who had bought only the lure isn't said to have spent more" with scenarios {
  set_time_limit(120s)
  with_game(() => {
    // Bram goes on to buy crate 3, which doesn't count.
    expect sitting("6", ["p b p p p p b b"]).prompt().starts_with("""
      You let Bram have crate 1 at 8.
      That left Bram 7 coins, too few to top the 7 that you paid for crate 2.
      Your list is complete
      """)
    expect sitting("10", ["p p p b p p b p b"]).prompt().starts_with("""
      You let Nell have crate 6 at 10.
      That left Nell 7 coins, too few to top the 7 that you paid for crate 7.
      Your list is complete
      """)
  })
}

test "a win at a banquet is explained for every rival who overspent" with scenarios {
  with_game(() => {
    expect sitting("--banquet", ["p p p b p p b p p b b p p b"]).prompt() == """
      You let Marta have crate 2 at 13.
      Marta also spent 11 coins on crate 6.
      That left Marta 0 coins, too few to top the 9 that you paid for crate 7.

      You let Otto have crate 5 at 17.
      Otto also spent 14 coins on crate 1.
      That left Otto 4 coins, too few to top the 9 that you paid for crate 7.

      You let Nell have crate 8 at 10.
      Nell also spent 15 coins on crate 3.
      That left Nell 3 coins, too few to top the 5 that you paid for crate 10.
      Your list is complete, with 1 coin to spare. Dinner is served!
      Type next for another banquet.
      """
  })
}

// --- Going back ---

test "a lost auction can be rewound and won" with scenarios {
  with_game(() => {
    direct = sitting("", ["p b p p b", "ledger"]).answers()
    expect sitting("", ["b p p p", "rewind", "p b p p b"]).last_answer() == direct[0]

    from_crate_2 = direct[0].cut('\n').1 else panic("the first line is the sale of crate 1")
    rewound = sitting("", ["p p p p", "rewind 2", "b p p b", "ledger"]).answers()
    expect rewound[2] == from_crate_2
    expect rewound[3] == direct[1]
  })
}

test "undo takes back one sale, even the one that won" with scenarios {
  with_game(() => {
    block = sitting("", ["p b p p"]).prompt()
    expect sitting("", ["p b p p b", "undo"]).last_answer() == "Back to crate 5.\n\n{block}"
  })
}

test "a win that's undone and made again is explained as before" with scenarios {
  with_game(() => {
    expect sitting("", ["p b p p b", "undo", "hint", "b"]).prompt()
      == sitting("", ["p b p p b"]).prompt()
  })
}

test "only a crate that has gone can be rewound to" with scenarios {
  with_game(() => {
    expect sitting("", ["undo", "rewind"]).answers() == ["You're already at the first crate."; 2]
    for crate in ["0", "3", "-9223372036854775808"] {
      expect sitting("", ["p p", "rewind {crate}"]).last_answer()
        == "You can rewind to a crate that has gone, up to crate 2."
    }
  })
}

// --- Hints ---

fn watch(name: Str) -> Text { "You can still win from here. Watch {name}'s purse." }

fn slipped_away(crate: Int) -> Text {
  "No plan wins from here. It slipped away at crate {crate}, so type: rewind {crate}"
}

test "a hint says whether the cook can still win, and where it went wrong" with scenarios {
  with_game(() => {
    expect sitting("", ["hint"]).last_answer() == "You can still win from here. Watch Otto's purse."
    expect sitting("", ["p p p", "hint"]).last_answer() == slipped_away(2)
    expect sitting("", ["p b p p b", "hint"])
      .last_answer()
      .ends_with("Type next for another auction.")
  })
}

test "a hint stays with a rival whose purse matters to the last crate" with scenarios {
  with_game(() => {
    expect sitting("1", ["hint", "p b p p", "hint", "rewind", "b", "hint"]).hints()
      == [watch("Otto"), watch("Otto"), slipped_away(1)]
  })
}

test "a hint moves on from a rival whose purse no longer matters" with scenarios {
  set_time_limit(120s)
  with_game(() => {
    expect sitting("10", ["p p p b p p b", "hint", "p", "hint", "b"]).hints()
      == [watch("Bram"), watch("Otto")]
    expect sitting("6", ["p b p p p p b", "hint"]).hints() == [watch("Nell")]
  })
}

test "a banquet's hint moves on to the next rival who overspent" with scenarios {
  with_game(() => {
    expect sitting("--banquet", ["hint", "p p p b p p b p p b b p p", "hint", "p", "hint"]).hints()
      == [watch("Marta"), watch("Nell"), slipped_away(14)]
  })
}

test "a hint names nobody when no purse matters" with scenarios {
  set_time_limit(120s)
  with_game(() => {
    expect sitting("25", ["b p p p p b p", "hint"]).hints() == ["You can still win from here."]
  })
}

test "a hint names nobody when only an empty purse matters" with scenarios {
  set_time_limit(120s)
  with_game(() => {
    expect sitting("3", ["p p b p", "hint"]).hints() == ["You can still win from here."]
  })
}

test "rewinding brings back the earlier hint" with scenarios {
  set_time_limit(120s)
  with_game(() => {
    expect sitting("28", ["hint", "p p p b", "hint", "rewind", "hint"]).hints()
      == [watch("Dara"), watch("Otto"), watch("Dara")]
  })
}

// --- The targets that `hint more` adds ---

const no_target = "There's no target for now."

test "hint more adds a target up to its crate, however often it's asked" with scenarios {
  with_game(() => {
    to_do = "{watch("Otto")}\nGet Otto down to 4 coins by crate 5."
    done = "{watch("Otto")}\nOtto is already down to 4 coins, low enough for crate 5."
    expect sitting("", ["hint more", "hint"]).hints() == [to_do, watch("Otto")]
    expect sitting("1", ["p b p p", "hint more", "hint more"]).hints() == [done, done]
    expect sitting("1", ["p p p p", "hint more", "rewind 2", "hint more"]).last_answer() == to_do
    expect sitting("", ["help"]).last_answer().contains("\nhint more ")
  })
}

test "a target can be a single coin, or several crates away" with scenarios {
  set_time_limit(120s)
  with_game(() => {
    expect sitting("12", ["  HINT   More "]).last_answer()
      == "{watch("Bram")}\nGet Bram down to 1 coin by crate 9."
    expect sitting("10", ["p p p b", "hint more"]).last_answer()
      == "{watch("Nell")}\nGet Nell down to 7 coins by crate 7."
  })
}

test "a target that's already met says so, up to its crate and until a rewind" with scenarios {
  set_time_limit(120s)
  with_game(() => {
    to_do = "{watch("Marta")}\nGet Marta down to 4 coins by crate 7."
    done = "{watch("Marta")}\nMarta is already down to 4 coins, low enough for crate 7."
    expect sitting("22", [
      "hint more", "p p p", "hint more", "p b p", "hint more", "rewind", "hint more",
    ]).hints() == [to_do, done, done, to_do]
    expect sitting("39", ["p p p", "hint more", "hint", "undo", "hint more"]).hints() == [
      "{watch("Kofi")}\nKofi is already down to 1 coin, low enough for crate 7.",
      watch("Kofi"),
      "{watch("Kofi")}\nGet Kofi down to 1 coin by crate 7.",
    ]
  })
}

test "a banquet's target is for the rival whom the hint names" with scenarios {
  set_time_limit(120s)
  with_game(() => {
    marta = "{watch("Marta")}\nGet Marta down to 0 coins by crate 7."
    lines = ["hint more", "p p p b", "hint more", "b", "rewind 5", "hint more"]
    expect sitting("--banquet 1", lines).hints() == [marta, marta, marta]

    expect sitting("--banquet 173", ["hint more"]).last_answer()
      == "{watch("Ines")}\nGet Ines down to 3 coins by crate 7."
    expect sitting("--banquet 173", ["p b p p p p b p b b p", "hint more"]).last_answer()
      == "{watch("Yuki")}\nGet Yuki down to 0 coins by crate 14."
  })
}

test "a hint moves on from an empty purse, and so does the target" with scenarios {
  set_time_limit(120s)
  with_game(() => {
    lines = ["p p b", "hint more", "p", "hint", "hint more", "p p p b p p", "hint more"]
    expect sitting("--banquet 11", lines).hints() == [
      "{watch("Pavel")}\nGet Pavel down to 0 coins by crate 8.",
      watch("Yuki"),
      "{watch("Yuki")}\nGet Yuki down to 13 coins by crate 8.",
      "{watch("Otto")}\nGet Otto down to 5 coins by crate 13.",
    ]
  })
}

test "a target whose crate has gone isn't given, until a rewind brings it back" with scenarios {
  set_time_limit(120s)
  with_game(() => {
    // Bram is down to 7 coins at crate 2, and after that has to spend those too.
    met = "{watch("Bram")}\nBram is already down to 7 coins, low enough for crate 2."
    expect sitting("6", ["p", "hint more", "b", "hint more", "hint", "undo", "hint more"]).hints()
      == [met, "{watch("Bram")}\n{no_target}", watch("Bram"), met]
  })
}

test "a rival who is still watched after their crate gets no later target" with scenarios {
  set_time_limit(120s)
  with_game(() => {
    // Otto explains the win by crate 7, as Marta does.
    marta = "{watch("Marta")}\nGet Marta down to 0 coins by crate 7."
    otto = "{watch("Otto")}\n{no_target}"
    lines = [
      "p p p b p", "hint more", "p b", "hint", "hint more", "p", "hint more", "rewind 6",
      "hint more",
    ]
    expect sitting("--banquet", lines).hints() == [marta, watch("Otto"), otto, otto, marta]

    // Nell explains it by crate 10, and this is crate 14.
    expect sitting("--banquet 1", ["p p p b p p b p p b b p p", "hint more"]).last_answer()
      == "{watch("Nell")}\n{no_target}"
  })
}

test "hint more has no target for another rival, or for nobody" with scenarios {
  set_time_limit(120s)
  with_game(() => {
    expect sitting("10", ["p p p b p p b", "hint more"]).last_answer()
      == "{watch("Bram")}\n{no_target}"
    expect sitting("25", ["b p p p p b p", "hint more"]).last_answer()
      == "You can still win from here.\n{no_target}"
  })
}

test "hint more adds nothing when no plan wins, or after a win" with scenarios {
  with_game(() => {
    expect sitting("1", ["p p p p", "hint more"]).last_answer() == slipped_away(2)
    expect sitting("--banquet 1", ["p p p b b", "hint more"]).last_answer() == slipped_away(5)
    expect sitting("1", ["p b p p b", "hint more"]).last_answer()
      == sitting("", ["p b p p b"]).prompt()
  })
}

test "hint more says that there's no target only while there's a win to play for" with scenarios {
  set_time_limit(120s)
  with_game(() => {
    expect sitting("7", ["p p", "hint more", "p", "hint more", "p", "hint more"]).hints() == [
      "{watch("Marta")}\nGet Marta down to 0 coins by crate 5.",
      "{watch("Bram")}\n{no_target}",
      slipped_away(4),
    ]

    win = """
      You let Yuki have crate 2 at 7.
      Yuki also spent 20 coins on crates 1 and 4.
      That left Yuki 0 coins, too few to top the 6 that you paid for crate 5.
      Your list is complete, with 0 coins to spare. Dinner is served!
      Type next for another auction.
      """
    expect sitting("3", ["p p b p", "hint", "hint more", "b", "hint more"]).hints()
      == ["You can still win from here.", "You can still win from here.\n{no_target}", win]
  })
}

// --- Whole sittings ---

// The first line of each is the command, and a line that was typed begins with ">".
const transcripts = embed "../test/transcripts/"

fn Sitting.transcript(self) -> List<Text> {
  var lines = @opening.lines().map(line => "{line}")
  for exchange in @exchanges {
    lines.push("> {exchange.line}".trim_end())
    for line in exchange.answer.lines() { lines.push(line) }
  }

  lines
}

test "each sitting in test/transcripts is printed word for word" with scenarios {
  set_time_limit(120s)
  (name, bytes) = transcripts[each(0..transcripts.size)]
  text = bytes.utf8() else panic("a transcript is text")
  lines = text.lines()
  arguments = lines[0].strip_prefix("$ pricefall") else panic("the command comes first")
  typed = lines.filter_map(line => line.strip_prefix(">")?.trim_start())
  with_game(() => {
    printed = sitting(arguments, typed).transcript()
    expect (name, printed.join("\n")) == (name, lines[1..].join("\n"))
  })
}

const readme: [u8] = embed "../README.md"

test "the README's example runs as shown" with scenarios {
  with_game(() => {
    moves = "pass buy pass pass buy"
    game = sitting("", [moves])
    shown = "$ echo '{moves}' | tmp/main\n{game.opening}\n{game.last_answer()}"
    indented = shown.lines().map(line => if line.is_empty() { "" } else { "    {line}" })
    expect readme.contains("\n\n{indented.join("\n")}\n\n")
  })
}
