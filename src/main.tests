// These tests run the real main on a simulated machine. Tests of whole games are in play/.
import server/scenarios { run_command, write_file }

fn with_game(scene: fn()) { scenarios.run(main, autostart: false, scene) }

test "a line that can't be used is explained, and the question is asked again" with scenarios {
  with_game(() => {
    run = run_command("--seed 7", input: "dill 40\ndill 10\r\nquit\nkeep\n")
    prompt = "> Share out 39 measures, as in \"elder 5\". You keep the rest.\n"
    advice = "That adds up to 40, but there are 39 measures to share.\n"
    expect run.stdout.contains(prompt + advice + prompt + "\nYou propose: you 29, Dill 10")
    expect run.exit_code == 0 and run.stderr == ""
  })
}

test "the end of the input ends the game" with scenarios {
  with_game(() => {
    run = run_command("", input: "")
    expect run.exit_code == 0 and run.stdout.contains("=== Monday ===")
  })
}

test "each run deals a fresh week, and its seed plays that week again" with scenarios {
  with_game(() => {
    weeks = List.filled_by(3, _ => run_command("", input: "").stdout)
    expect Set.of(weeks).size > 1
    (_, some(ending)) = weeks[0].cut_text("--seed ") else panic("the seed is shown")
    expect run_command("--seed {ending.trim_suffix(".\n")}", input: "").stdout == weeks[0]
  })
}

test "a day that's left unfinished isn't counted" with scenarios {
  with_game(() => {
    run = run_command("--seed 7", input: "hint\ndill 12\n\n" + each("quit\n", ""))
    expect run.stdout.contains("\n  In all   27    29      1\n")
    expect run.stdout.ends_with("To play these cliffs again, start with --seed 7.\n")
  })
}

test "a wrong option is refused before the game starts" with scenarios {
  with_game(() => {
    run = run_command(each("--seed x", "--day someday", "extra"))
    expect run.exit_code == 2 and run.stdout == ""
  })
}

test "a match is played on the cliff in its file" with scenarios {
  with_game(() => {
    write_file("match.txt", "Ann 2 9\nDill 1 3 computer\n")
    run = run_command("--match match.txt", input: "keep\n\nno\n")
    expect run.stdout.contains("\n=== Round 2 of 2 ===\n")
    expect run.stdout.ends_with("\nAnn and Dill tie, with 9 measures each.\n")
    expect run.exit_code == 0 and run.stderr == ""
  })
}

test "a match that can't start says why on standard error alone" with scenarios {
  with_game(() => {
    write_file("match.txt", "Ann 3 39\nDill 4 30 computer\nBo 6 20\n")
    write_file("bad.txt", "Ann 3 39\n\nDill 4 34 computer\nann 6 20\n")
    write_file("alone.txt", "Ann 3 39\n")
    write_file("computers.txt", "Dill 3 39 computer\nFern 4 30 computer\n")
    (arguments, why) = each(
      ("--match bad.txt", "waterfall: line 3: each ledge has at least 6 less water"),
      ("--match alone.txt", "waterfall: a match has at least 2 ledges"),
      ("--match computers.txt", "waterfall: a match has at least one person"),
      ("--match missing.txt", "no such file"),
      ("--match match.txt --day monday", "--match can't be used with --seed or --day"),
      ("--seed 7 --match match.txt", "--match can't be used with --seed or --day"),
    )
    run = run_command(arguments)
    expect run.exit_code == 2 and run.stdout == "" and run.stderr.contains(why)
  })
}

// Each file is all that one game prints.
const transcripts = embed "play/transcripts/"

// Plays a week, and compares what it prints with a transcript, to the byte.
pub fn expect_week(arguments: Str, input: Str, transcript: Str) {
  with_game(() => expect_run(arguments, input, transcript))
}

// Does the same for a match on the cliff in `file`.
pub fn expect_match(file: Str, input: Str, transcript: Str) {
  with_game(() => {
    write_file("match.txt", file)
    expect_run("--match match.txt", input, transcript)
  })
}

fn expect_run(arguments: Str, input: Str, transcript: Str) {
  (_, output) = transcripts.first_where(((name, _)) => name == transcript)
    else panic("the transcript is in play/transcripts/")
  run = run_command(arguments, input: input)
  expect run.stdout == output.utf8()
  expect run.exit_code == 0 and run.stderr == ""
}
