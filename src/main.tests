// These tests run the real main on a simulated machine.
import server/scenarios { run_command, write_file }

fn with_game(scene: fn()) { scenarios.run(main, autostart: false, scene) }

test "a line that can't be used is explained, and the question is asked again" with scenarios {
  with_game(() => {
    run = run_command("--seed 7", input: "dill 40\ndill 10\r\nquit\nkeep\n")
    prompt = "> Share out 39 measures, as in \"elder 5\". You keep the rest.\n"
    advice = "That adds up to 40, but there are 39 measures to share.\n"
    expect run.stdout.contains(prompt + advice + prompt + "\nYou propose: you 29, Dill 10")
    expect run.exit_code == 0 and run.stderr == ""
  })
}

test "the end of the input ends the game" with scenarios {
  with_game(() => {
    run = run_command("", input: "")
    expect run.exit_code == 0 and run.stdout.contains("=== Monday ===")
  })
}

test "each run deals a fresh week, and its seed plays that week again" with scenarios {
  with_game(() => {
    weeks = List.filled_by(3, _ => run_command("", input: "").stdout)
    expect Set.of(weeks).size > 1
    (_, some(ending)) = weeks[0].cut_text("--seed ") else panic("the seed is shown")
    expect run_command("--seed {ending.trim_suffix(".\n")}", input: "").stdout == weeks[0]
  })
}

test "a day that's left unfinished isn't counted" with scenarios {
  with_game(() => {
    run = run_command("--seed 7", input: "hint\ndill 12\n\n" + each("quit\n", ""))
    expect run.stdout.contains("\n  In all   27    29      1\n")
    expect run.stdout.ends_with("To play these cliffs again, start with --seed 7.\n")
  })
}

test "a wrong option is refused before the game starts" with scenarios {
  with_game(() => {
    run = run_command(each("--seed x", "--day someday", "extra"))
    expect run.exit_code == 2 and run.stdout == ""
  })
}

test "a match is played on the cliff in its file" with scenarios {
  with_game(() => {
    write_file("match.txt", "Ann 2 9\nDill 1 3 computer\n")
    run = run_command("--match match.txt", input: "keep\n\nno\n")
    expect run.stdout.contains("\n=== Round 2 of 2 ===\n")
    expect run.stdout.ends_with("\nAnn and Dill tie, with 9 measures each.\n")
    expect run.exit_code == 0 and run.stderr == ""
  })
}

test "a match that can't start says why on standard error alone" with scenarios {
  with_game(() => {
    write_file("match.txt", "Ann 3 39\nDill 4 30 computer\nBo 6 20\n")
    write_file("bad.txt", "Ann 3 39\n\nDill 4 34 computer\nann 6 20\n")
    write_file("alone.txt", "Ann 3 39\n")
    (arguments, why) = each(
      ("--match bad.txt", "waterfall: line 3: each ledge has at least 6 less water"),
      ("--match alone.txt", "waterfall: a match has at least 2 ledges"),
      ("--match missing.txt", "no such file"),
      ("--match match.txt --day monday", "--match can't be used with --seed or --day"),
      ("--seed 7 --match match.txt", "--match can't be used with --seed or --day"),
    )
    run = run_command(arguments)
    expect run.exit_code == 2 and run.stdout == "" and run.stderr.contains(why)
  })
}

// The rest are the cases of tickets, which give the exact wording and layout.
fn expect_output(arguments: Str, file: Str, input: Str, output: Str) {
  with_game(() => {
    write_file("match.txt", file)
    run = run_command(arguments, input: input)
    expect run.stdout == output + "\n"
    expect run.exit_code == 0 and run.stderr == ""
  })
}

test "two people and a computer who all play their best tie" with scenarios {
  file = "Ann 3 39\nDill 4 30 computer\nBo 6 20\n"
  input = "dill 10\nno\n\nyes\nno\n\nann 10\nyes\n"
  output = """
    SHARING THE VANISHING WATERFALL

    Type rules for the details, hint for help with the reasoning, or quit.

    === Round 1 of 3 ===
            votes  water
      Ann       3     39  ##~~~~~~~~~~~~~ <- now
      Dill      4     30  ####..........
      Bo        6     20  ######.......

    It takes 7 of the 13 votes in reach to pass.
    > Ann, share out 39 measures, as in "bo 5". You keep the rest.

    Ann proposes: Ann 29, Dill 10, Bo 0.
    > Bo, do you accept? Type yes or no.
      For:     Ann (3) and Dill (4)
      Against: Bo (6)
    Passed, by 7 votes to 6.

    --- Standings ---
      round   1  in all
      Ann    29      29
      Dill   10      10
      Bo      0       0
    > Press Enter for the next round, or type quit.

    === Round 2 of 3 ===
            votes  water
      Dill      3     39  ##~~~~~~~~~~~~~ <- now
      Bo        4     30  ####..........
      Ann       6     20  ######.......

    It takes 7 of the 13 votes in reach to pass.
    Dill proposes: Dill 29, Bo 10, Ann 0.
    > Bo, do you accept? Type yes or no.
    > Ann, do you accept? Type yes or no.
      For:     Dill (3) and Bo (4)
      Against: Ann (6)
    Passed, by 7 votes to 6.

    --- Standings ---
      round   1   2  in all
      Dill   10  29      39
      Ann    29   0      29
      Bo      0  10      10
    > Press Enter for the next round, or type quit.

    === Round 3 of 3 ===
            votes  water
      Bo        3     39  ##~~~~~~~~~~~~~ <- now
      Ann       4     30  ####..........
      Dill      6     20  ######.......

    It takes 7 of the 13 votes in reach to pass.
    > Bo, share out 39 measures, as in "dill 5". You keep the rest.

    Bo proposes: Bo 29, Ann 10, Dill 0.
    > Ann, do you accept? Type yes or no.
      For:     Bo (3) and Ann (4)
      Against: Dill (6)
    Passed, by 7 votes to 6.

    --- Review of round 1 ---
    Working backward, each proposer's best shares are:
      If it reaches  water  Ann  Dill  Bo
      Bo                20    -     -  20
      Dill              30    -     9  21
      Ann               39   29    10   0

    Ann needed 4 votes from below.
            votes  by waiting  price  offered  cheapest deal
      Dill      4           9     10       10             10
      Bo        6          21     22        0              0
    No majority was cheaper.
    Bo's vote couldn't change the result.

    --- Review of round 2 ---
    Working backward, each proposer's best shares are:
      If it reaches  water  Dill  Bo  Ann
      Ann               20     -   -   20
      Bo                30     -   9   21
      Dill              39    29  10    0

    Dill needed 4 votes from below.
           votes  by waiting  price  offered  cheapest deal
      Bo       4           9     10       10             10
      Ann      6          21     22        0              0
    No majority was cheaper.
    Bo was right to accept 10, since waiting was worth 9.
    Ann's vote couldn't change the result.

    --- Review of round 3 ---
    Working backward, each proposer's best shares are:
      If it reaches  water  Bo  Ann  Dill
      Dill              20   -    -    20
      Ann               30   -    9    21
      Bo                39  29   10     0

    Bo needed 4 votes from below.
            votes  by waiting  price  offered  cheapest deal
      Ann       4           9     10       10             10
      Dill      6          21     22        0              0
    No majority was cheaper.
    Ann was right to accept 10, since waiting was worth 9.

    --- Standings ---
      round   1   2   3  in all
      Ann    29   0  10      39
      Dill   10  29   0      39
      Bo      0  10  29      39

    Ann, Dill and Bo tie, with 39 measures each.
    """
  expect_output("--match match.txt", file, input, output)
}

test "three people bargain, err and let the water fall" with scenarios {
  file = "Cy 2 40\nAnn 2 30\nBo 3 12\n"
  input = "ann 15\naccept\nno\n\nbo 20 cy 1\nno\nno\nkeep\nno\n\ncy 17\nyes\nno\n"
  output = """
    SHARING THE VANISHING WATERFALL

    Type rules for the details, hint for help with the reasoning, or quit.

    === Round 1 of 3 ===
           votes  water
      Cy       2     40  ##~~~~~~~~~~~~~~ <- now
      Ann      2     30  ####..........
      Bo       3     12  ######....

    It takes 4 of the 7 votes in reach to pass.
    > Cy, share out 40 measures, as in "bo 5". You keep the rest.

    Cy proposes: Cy 25, Ann 15, Bo 0.
    > Ann, do you accept? Type yes or no.
    > Bo, do you accept? Type yes or no.
      For:     Cy (2) and Ann (2)
      Against: Bo (3)
    Passed, by 4 votes to 3.

    --- Standings ---
      round   1  in all
      Cy     25      25
      Ann    15      15
      Bo      0       0
    > Press Enter for the next round, or type quit.

    === Round 2 of 3 ===
           votes  water
      Ann      2     40  ##~~~~~~~~~~~~~~ <- now
      Bo       2     30  ####..........
      Cy       3     12  ######....

    It takes 4 of the 7 votes in reach to pass.
    > Ann, share out 40 measures, as in "cy 5". You keep the rest.

    Ann proposes: Ann 19, Bo 20, Cy 1.
    > Bo, do you accept? Type yes or no.
    > Cy, do you accept? Type yes or no.
      For:     Ann (2)
      Against: Bo (2) and Cy (3)
    Rejected, with 2 votes to 5. Ann stays above, out of reach.
    The water falls to Bo's ledge, and shrinks to 30 measures.

           votes  water
      Ann      -      -  ## left above
      Bo       2     30  ####~~~~~~~~~~ <- now
      Cy       3     12  ######....

    It takes 3 of the 5 votes in reach to pass.
    > Bo, share out 30 measures, as in "cy 5". You keep the rest.

    Bo proposes: Bo 30, Cy 0.
    > Cy, do you accept? Type yes or no.
      For:     Bo (2)
      Against: Cy (3)
    Rejected, with 2 votes to 3. Bo stays above, out of reach.
    The water falls to Cy's ledge, and shrinks to 12 measures.

    Cy takes all that's left.

    --- Standings ---
      round   1   2  in all
      Cy     25  12      37
      Ann    15   0      15
      Bo      0   0       0
    > Press Enter for the next round, or type quit.

    === Round 3 of 3 ===
           votes  water
      Bo       2     40  ##~~~~~~~~~~~~~~ <- now
      Cy       2     30  ####..........
      Ann      3     12  ######....

    It takes 4 of the 7 votes in reach to pass.
    > Bo, share out 40 measures, as in "ann 5". You keep the rest.

    Bo proposes: Bo 23, Cy 17, Ann 0.
    > Cy, do you accept? Type yes or no.
    > Ann, do you accept? Type yes or no.
      For:     Bo (2) and Cy (2)
      Against: Ann (3)
    Passed, by 4 votes to 3.

    --- Review of round 1 ---
    Working backward, each proposer's best shares are:
      If it reaches  water  Cy  Ann  Bo
      Bo                12   -    -  12
      Ann               30   -   17  13
      Cy                40  26    0  14

    Cy needed 2 votes from below.
           votes  by waiting  price  offered  cheapest deal
      Ann      2          17     18       15              0
      Bo       3          13     14        0             14
    At these prices, the cheapest majority was with Bo.
    It costs 14, and leaves Cy 26.
    It was a mistake for Ann to accept 15, since waiting was worth 17.
    Bo's vote couldn't change the result.

    --- Review of round 2 ---
    Working backward, each proposer's best shares are:
      If it reaches  water  Ann  Bo  Cy
      Cy                12    -   -  12
      Bo                30    -  17  13
      Ann               40   26   0  14

    Ann needed 2 votes from below.
          votes  by waiting  price  offered  cheapest deal
      Bo      2          17     18       20              0
      Cy      3          13     14        1             14
    At these prices, the cheapest majority was with Cy.
    It costs 14, and leaves Ann 26.
    It was a mistake for Bo to refuse 20, since waiting was worth 17.
    Cy was right to refuse 1, since waiting was worth 13.

    Bo needed 1 vote from below.
          votes  by waiting  price  offered  cheapest deal
      Cy      3          12     13        0             13
    At these prices, the cheapest majority was with Cy.
    It costs 13, and leaves Bo 17.
    Cy was right to refuse 0, since waiting was worth 12.

    --- Review of round 3 ---
    Working backward, each proposer's best shares are:
      If it reaches  water  Bo  Cy  Ann
      Ann               12   -   -   12
      Cy                30   -  17   13
      Bo                40  26   0   14

    Bo needed 2 votes from below.
           votes  by waiting  price  offered  cheapest deal
      Cy       2          17     18       17              0
      Ann      3          13     14        0             14
    At these prices, the cheapest majority was with Ann.
    It costs 14, and leaves Bo 26.
    Cy was free to accept 17, since waiting was worth 17.
    Ann's vote couldn't change the result.

    --- Standings ---
      round   1   2   3  in all
      Cy     25  12  17      54
      Bo      0   0  23      23
      Ann    15   0   0      15

    Cy wins, with 54 measures.
    """
  expect_output("--match match.txt", file, input, output)
}

test "names that start alike, refused lines, and hints between two votes" with scenarios {
  file = "Al 1 45\nAlma 2 36\nMeg 2 25 computer\nbo 1 10\n"
  input = "a 5\nme 5 bo 1\nAL 30 alm 3, m12\nmaybe\nno\nhint\ncliff\nzed\nn\nal 1\nhint\nhint\nb 1\nquit\n"
  output = """
    SHARING THE VANISHING WATERFALL

    Type rules for the details, hint for help with the reasoning, or quit.

    === Round 1 of 4 ===
            votes  water
      Al        1     45  ##~~~~~~~~~~~~~~~ <- now
      Alma      2     36  ####............
      Meg       2     25  ######.........
      bo        1     10  ########....

    It takes 4 of the 6 votes in reach to pass.
    > Al, share out 45 measures, as in "bo 5". You keep the rest.
    More than one name starts that way.
    > Al, share out 45 measures, as in "bo 5". You keep the rest.
    That adds up to 6, but there are 45 measures to share.
    > Al, share out 45 measures, as in "bo 5". You keep the rest.

    Al proposes: Al 30, Alma 3, Meg 12, bo 0.
    > Alma, do you accept? Type yes or no.
    That isn't a vote. If you're stuck, type rules.
    > Alma, do you accept? Type yes or no.
    > bo, do you accept? Type yes or no.
    Working backward, each proposer's best shares are:
      If it reaches  water  Al  Alma  Meg  bo
      bo                10   -     -    -  10
    Carry on from there, or type hint for the next step.
    > bo, do you accept? Type yes or no.
            votes  water
      Al        1     45  ##~~~~~~~~~~~~~~~ <- now
      Alma      2     36  ####............
      Meg       2     25  ######.........
      bo        1     10  ########....

    It takes 4 of the 6 votes in reach to pass.
    Al proposes: Al 30, Alma 3, Meg 12, bo 0.
    > bo, do you accept? Type yes or no.
    That isn't a vote. If you're stuck, type rules.
    > bo, do you accept? Type yes or no.
      For:     Al (1) and Meg (2)
      Against: Alma (2) and bo (1)
    Rejected, with 3 votes to 3. Al stays above, out of reach.
    The water falls to Alma's ledge, and shrinks to 36 measures.

            votes  water
      Al        -      -  ## left above
      Alma      2     36  ####~~~~~~~~~~~~ <- now
      Meg       2     25  ######.........
      bo        1     10  ########....

    It takes 3 of the 5 votes in reach to pass.
    > Alma, share out 36 measures, as in "bo 5". You keep the rest.
    Al isn't in reach of this water.
    > Alma, share out 36 measures, as in "bo 5". You keep the rest.
    Working backward, each proposer's best shares are:
      If it reaches  water  Alma  Meg  bo
      bo                10     -    -  10
      Meg               25     -   25   0
    The bottom row is what each expects from waiting. A vote costs 1 more.
    > Alma, share out 36 measures, as in "bo 5". You keep the rest.
    Working backward, each proposer's best shares are:
      If it reaches  water  Alma  Meg  bo
      bo                10     -    -  10
      Meg               25     -   25   0
    The bottom row is what each expects from waiting. A vote costs 1 more.
    > Alma, share out 36 measures, as in "bo 5". You keep the rest.

    Alma proposes: Alma 35, Meg 0, bo 1.
    > bo, do you accept? Type yes or no.

    The match is unfinished, so nobody wins.
    """
  expect_output("--match match.txt", file, input, output)
}

test "the end of the input drops the unfinished round" with scenarios {
  file = "\n  Ann   100 100\n\nBo\t1 1  \n"
  input = "bo 30\nno\n\nkeep\n"
  output = """
    SHARING THE VANISHING WATERFALL

    Type rules for the details, hint for help with the reasoning, or quit.

    === Round 1 of 2 ===
           votes  water
      Ann    100    100  ##~~~~~~~~~~~~~~~~~~~~~~~~~~~~~~~~~~ <- now
      Bo       1      1  ####.

    It takes 51 of the 101 votes in reach to pass.
    > Ann, share out 100 measures, as in "bo 5". You keep the rest.

    Ann proposes: Ann 70, Bo 30.
    > Bo, do you accept? Type yes or no.
      For:     Ann (100)
      Against: Bo (1)
    Passed, by 100 votes to 1.

    --- Standings ---
      round   1  in all
      Ann    70      70
      Bo     30      30
    > Press Enter for the next round, or type quit.

    === Round 2 of 2 ===
           votes  water
      Bo     100    100  ##~~~~~~~~~~~~~~~~~~~~~~~~~~~~~~~~~~ <- now
      Ann      1      1  ####.

    It takes 51 of the 101 votes in reach to pass.
    > Bo, share out 100 measures, as in "ann 5". You keep the rest.

    Bo proposes: Bo 100, Ann 0.
    > Ann, do you accept? Type yes or no.

    --- Review of round 1 ---
    Working backward, each proposer's best shares are:
      If it reaches  water  Ann  Bo
      Bo                 1    -   1
      Ann              100  100   0

    Ann needed no votes from below.
          votes  by waiting  price  offered  cheapest deal
      Bo      1           1      2       30              0
    Ann could have kept all 100.
    Bo's vote couldn't change the result.

    --- Standings ---
      round   1  in all
      Ann    70      70
      Bo     30      30

    The match is unfinished, so nobody wins.
    """
  expect_output("--match match.txt", file, input, output)
}

test "a computer can win a match" with scenarios {
  file = "Pat 2 50\nAster 3 41 computer\nBriar 1 30 computer\nClover 4 18 computer\n"
  input = "aster 5 briar 2\n\nyes\n\nno\n\nno\n"
  output = """
    SHARING THE VANISHING WATERFALL

    Type rules for the details, hint for help with the reasoning, or quit.

    === Round 1 of 4 ===
              votes  water
      Pat         2     50  ##~~~~~~~~~~~~~~~~~ <- now
      Aster       3     41  ####..............
      Briar       1     30  ######..........
      Clover      4     18  ########......

    It takes 6 of the 10 votes in reach to pass.
    > Pat, share out 50 measures, as in "clover 5". You keep the rest.

    Pat proposes: Pat 43, Aster 5, Briar 2, Clover 0.
      For:     Pat (2) and Briar (1)
      Against: Aster (3) and Clover (4)
    Rejected, with 3 votes to 7. Pat stays above, out of reach.
    The water falls to Aster's ledge, and shrinks to 41 measures.

    Aster proposes: Aster 21, Briar 0, Clover 20.
      For:     Aster (3) and Clover (4)
      Against: Briar (1)
    Passed, by 7 votes to 1.

    --- Standings ---
      round    1  in all
      Aster   21      21
      Clover  20      20
      Pat      0       0
      Briar    0       0
    > Press Enter for the next round, or type quit.

    === Round 2 of 4 ===
              votes  water
      Aster       2     50  ##~~~~~~~~~~~~~~~~~ <- now
      Briar       3     41  ####..............
      Clover      1     30  ######..........
      Pat         4     18  ########......

    It takes 6 of the 10 votes in reach to pass.
    Aster proposes: Aster 29, Briar 0, Clover 0, Pat 21.
    > Pat, do you accept? Type yes or no.
      For:     Aster (2) and Pat (4)
      Against: Briar (3) and Clover (1)
    Passed, by 6 votes to 4.

    --- Standings ---
      round    1   2  in all
      Aster   21  29      50
      Pat      0  21      21
      Clover  20   0      20
      Briar    0   0       0
    > Press Enter for the next round, or type quit.

    === Round 3 of 4 ===
              votes  water
      Briar       2     50  ##~~~~~~~~~~~~~~~~~ <- now
      Clover      3     41  ####..............
      Pat         1     30  ######..........
      Aster       4     18  ########......

    It takes 6 of the 10 votes in reach to pass.
    Briar proposes: Briar 29, Clover 0, Pat 0, Aster 21.
    > Pat, do you accept? Type yes or no.
      For:     Briar (2) and Aster (4)
      Against: Clover (3) and Pat (1)
    Passed, by 6 votes to 4.

    --- Standings ---
      round    1   2   3  in all
      Aster   21  29  21      71
      Briar    0   0  29      29
      Pat      0  21   0      21
      Clover  20   0   0      20
    > Press Enter for the next round, or type quit.

    === Round 4 of 4 ===
              votes  water
      Clover      2     50  ##~~~~~~~~~~~~~~~~~ <- now
      Pat         3     41  ####..............
      Aster       1     30  ######..........
      Briar       4     18  ########......

    It takes 6 of the 10 votes in reach to pass.
    Clover proposes: Clover 29, Pat 0, Aster 0, Briar 21.
    > Pat, do you accept? Type yes or no.
      For:     Clover (2) and Briar (4)
      Against: Pat (3) and Aster (1)
    Passed, by 6 votes to 4.

    --- Review of round 1 ---
    Working backward, each proposer's best shares are:
      If it reaches  water  Pat  Aster  Briar  Clover
      Clover            18    -      -      -      18
      Briar             30    -      -     11      19
      Aster             41    -     21      0      20
      Pat               50   29      0      0      21

    Pat needed 4 votes from below.
              votes  by waiting  price  offered  cheapest deal
      Aster       3          21     22        5              0
      Briar       1           0      1        2              0
      Clover      4          20     21        0             21
    5 was too little for Aster, at a price of 22.
    Briar could have been won over for 1, which is 1 less.
    Paying Briar 2 was no part of the cheapest deal.
    Clover could have been won over for 21, but got no offer.
    At these prices, the cheapest majority was with Clover.
    It costs 21, and leaves Pat 29.

    --- Review of round 2 ---
    Working backward, each proposer's best shares are:
      If it reaches  water  Aster  Briar  Clover  Pat
      Pat               18      -      -       -   18
      Clover            30      -      -      11   19
      Briar             41      -     21       0   20
      Aster             50     29      0       0   21

    Aster needed 4 votes from below.
              votes  by waiting  price  offered  cheapest deal
      Briar       3          21     22        0              0
      Clover      1           0      1        0              0
      Pat         4          20     21       21             21
    No majority was cheaper.
    Pat was right to accept 21, since waiting was worth 20.

    --- Review of round 3 ---
    Working backward, each proposer's best shares are:
      If it reaches  water  Briar  Clover  Pat  Aster
      Aster             18      -       -    -     18
      Pat               30      -       -   11     19
      Clover            41      -      21    0     20
      Briar             50     29       0    0     21

    Briar needed 4 votes from below.
              votes  by waiting  price  offered  cheapest deal
      Clover      3          21     22        0              0
      Pat         1           0      1        0              0
      Aster       4          20     21       21             21
    No majority was cheaper.
    Pat's vote couldn't change the result.

    --- Review of round 4 ---
    Working backward, each proposer's best shares are:
      If it reaches  water  Clover  Pat  Aster  Briar
      Briar             18       -    -      -     18
      Aster             30       -    -     11     19
      Pat               41       -   21      0     20
      Clover            50      29    0      0     21

    Clover needed 4 votes from below.
             votes  by waiting  price  offered  cheapest deal
      Pat        3          21     22        0              0
      Aster      1           0      1        0              0
      Briar      4          20     21       21             21
    No majority was cheaper.
    Pat's vote couldn't change the result.

    --- Standings ---
      round    1   2   3   4  in all
      Aster   21  29  21   0      71
      Briar    0   0  29  21      50
      Clover  20   0   0  29      49
      Pat      0  21   0   0      21

    Aster wins, with 71 measures.
    """
  expect_output("--match match.txt", file, input, output)
}

test "a week reads names as it always has" with scenarios {
  file = ""
  input = "dill 500\nfern 1\ny 29 d10\nquit\n"
  output = """
    SHARING THE VANISHING WATERFALL

    The gardener at the water proposes how to share it. If most of the votes in
    reach agree, it's shared. If not, it falls a ledge and shrinks, and the
    proposer is left above with nothing. The others only vote for more than
    they'd get by waiting. You have a week to win all the water you can.

    Type rules for the details, hint for help with the reasoning, or quit.

    === Monday ===
             votes  water
      You        3     39  ##~~~~~~~~~~~~~ <- now
      Dill       4     30  ####..........
      Elder      6     20  ######.......

    It takes 7 of the 13 votes in reach to pass.
    > Share out 39 measures, as in "elder 5". You keep the rest.
    There are only 39 measures to share.
    > Share out 39 measures, as in "elder 5". You keep the rest.
    Fern isn't in reach of this water.
    > Share out 39 measures, as in "elder 5". You keep the rest.

    You propose: you 29, Dill 10, Elder 0.
      For:     you (3) and Dill (4)
      Against: Elder (6)
    Passed, by 7 votes to 6.

    --- Review ---
    Working backward, each proposer's best shares are:
      If it reaches  water  You  Dill  Elder
      Elder             20    -     -     20
      Dill              30    -     9     21
      You               39   29    10      0

    You needed 4 votes from below.
             votes  by waiting  price  offered  cheapest deal
      Dill       4           9     10       10             10
      Elder      6          21     22        0              0
    No majority was cheaper.

    You carry home 29 measures. No play could win more.
    > Press Enter for the next day, or type quit.

    === Your garden ===
              won  best  hints
      Monday   29    29      0  --<-<@
      In all   29    29      0

    Your garden is in full bloom.
    To play these cliffs again, start with --seed 7.
    """
  expect_output("--seed 7", file, input, output)
}

// These are the cases of the ticket that added undo.

test "a slip in a proposal is taken back, but nothing between rounds or of a computer's"
    with scenarios {
  file = "Ann 3 39\nDill 4 30 computer\nBo 6 20\n"
  input = "dill 1\nundo\ndill 10\nno\nundo\n\nundo\nquit\n"
  output = """
    SHARING THE VANISHING WATERFALL

    Type rules for the details, hint for help with the reasoning, or quit.

    === Round 1 of 3 ===
            votes  water
      Ann       3     39  ##~~~~~~~~~~~~~ <- now
      Dill      4     30  ####..........
      Bo        6     20  ######.......

    It takes 7 of the 13 votes in reach to pass.
    > Ann, share out 39 measures, as in "bo 5". You keep the rest.

    Ann proposes: Ann 38, Dill 1, Bo 0.
    > Bo, do you accept? Type yes or no.
    Ann's proposal is taken back.
    > Ann, share out 39 measures, as in "bo 5". You keep the rest.

    Ann proposes: Ann 29, Dill 10, Bo 0.
    > Bo, do you accept? Type yes or no.
      For:     Ann (3) and Dill (4)
      Against: Bo (6)
    Passed, by 7 votes to 6.

    --- Standings ---
      round   1  in all
      Ann    29      29
      Dill   10      10
      Bo      0       0
    > Press Enter for the next round, or type quit.
    Today's water has been shared.
    > Press Enter for the next round, or type quit.

    === Round 2 of 3 ===
            votes  water
      Dill      3     39  ##~~~~~~~~~~~~~ <- now
      Bo        4     30  ####..........
      Ann       6     20  ######.......

    It takes 7 of the 13 votes in reach to pass.
    Dill proposes: Dill 29, Bo 10, Ann 0.
    > Bo, do you accept? Type yes or no.
    There's nothing to take back.
    > Bo, do you accept? Type yes or no.

    --- Review of round 1 ---
    Working backward, each proposer's best shares are:
      If it reaches  water  Ann  Dill  Bo
      Bo                20    -     -  20
      Dill              30    -     9  21
      Ann               39   29    10   0

    Ann needed 4 votes from below.
            votes  by waiting  price  offered  cheapest deal
      Dill      4           9     10       10             10
      Bo        6          21     22        0              0
    No majority was cheaper.
    Bo's vote couldn't change the result.

    --- Standings ---
      round   1  in all
      Ann    29      29
      Dill   10      10
      Bo      0       0

    The match is unfinished, so nobody wins.
    """
  expect_output("--match match.txt", file, input, output)
}

test "a vote is taken back, and the review knows nothing of it" with scenarios {
  file = "Ann 3 50\nBo 2 40\nCy 2 30\nDee 2 20\n"
  input = "bo 10 cy 10\nno\nno\nundo\nyes\nyes\nquit\n"
  output = """
    SHARING THE VANISHING WATERFALL

    Type rules for the details, hint for help with the reasoning, or quit.

    === Round 1 of 4 ===
           votes  water
      Ann      3     50  ##~~~~~~~~~~~~~~~~~ <- now
      Bo       2     40  ####..............
      Cy       2     30  ######..........
      Dee      2     20  ########.......

    It takes 5 of the 9 votes in reach to pass.
    > Ann, share out 50 measures, as in "dee 5". You keep the rest.

    Ann proposes: Ann 30, Bo 10, Cy 10, Dee 0.
    > Bo, do you accept? Type yes or no.
    > Cy, do you accept? Type yes or no.
    > Dee, do you accept? Type yes or no.
    Cy's vote is taken back.
    > Cy, do you accept? Type yes or no.
    > Dee, do you accept? Type yes or no.
      For:     Ann (3), Cy (2) and Dee (2)
      Against: Bo (2)
    Passed, by 7 votes to 2.

    --- Standings ---
      round   1  in all
      Ann    30      30
      Bo     10      10
      Cy     10      10
      Dee     0       0
    > Press Enter for the next round, or type quit.

    --- Review of round 1 ---
    Working backward, each proposer's best shares are:
      If it reaches  water  Ann  Bo  Cy  Dee
      Dee               20    -   -   -   20
      Cy                30    -   -   9   21
      Bo                40    -  30  10    0
      Ann               50   49   0   0    1

    Ann needed 2 votes from below.
           votes  by waiting  price  offered  cheapest deal
      Bo       2          30     31       10              0
      Cy       2          10     11       10              0
      Dee      2           0      1        0              1
    At these prices, the cheapest majority was with Dee.
    It costs 1, and leaves Ann 49.
    Bo's vote couldn't change the result.
    Cy's vote couldn't change the result.
    Dee's vote couldn't change the result.

    --- Standings ---
      round   1  in all
      Ann    30      30
      Bo     10      10
      Cy     10      10
      Dee     0       0

    The match is unfinished, so nobody wins.
    """
  expect_output("--match match.txt", file, input, output)
}

test "undo passes over hints and refused lines, back to the start of the round" with scenarios {
  file = "Ann 3 50\nBo 2 40\nCy 2 30\nDee 2 20\n"
  input = "bo 5\nyes\nhint\nno\nmaybe\nundo\n UNDO \nundo\nundo\ncliff\nhint\nquit\n"
  output = """
    SHARING THE VANISHING WATERFALL

    Type rules for the details, hint for help with the reasoning, or quit.

    === Round 1 of 4 ===
           votes  water
      Ann      3     50  ##~~~~~~~~~~~~~~~~~ <- now
      Bo       2     40  ####..............
      Cy       2     30  ######..........
      Dee      2     20  ########.......

    It takes 5 of the 9 votes in reach to pass.
    > Ann, share out 50 measures, as in "dee 5". You keep the rest.

    Ann proposes: Ann 45, Bo 5, Cy 0, Dee 0.
    > Bo, do you accept? Type yes or no.
    > Cy, do you accept? Type yes or no.
    Working backward, each proposer's best shares are:
      If it reaches  water  Ann  Bo  Cy  Dee
      Dee               20    -   -   -   20
    Carry on from there, or type hint for the next step.
    > Cy, do you accept? Type yes or no.
    > Dee, do you accept? Type yes or no.
    That isn't a vote. If you're stuck, type rules.
    > Dee, do you accept? Type yes or no.
    Cy's vote is taken back.
    > Cy, do you accept? Type yes or no.
    Bo's vote is taken back.
    > Bo, do you accept? Type yes or no.
    Ann's proposal is taken back.
    > Ann, share out 50 measures, as in "dee 5". You keep the rest.
    There's nothing to take back.
    > Ann, share out 50 measures, as in "dee 5". You keep the rest.
           votes  water
      Ann      3     50  ##~~~~~~~~~~~~~~~~~ <- now
      Bo       2     40  ####..............
      Cy       2     30  ######..........
      Dee      2     20  ########.......

    It takes 5 of the 9 votes in reach to pass.
    > Ann, share out 50 measures, as in "dee 5". You keep the rest.
    Working backward, each proposer's best shares are:
      If it reaches  water  Ann  Bo  Cy  Dee
      Dee               20    -   -   -   20
      Cy                30    -   -   9   21
    Carry on from there, or type hint for the next step.
    > Ann, share out 50 measures, as in "dee 5". You keep the rest.

    The match is unfinished, so nobody wins.
    """
  expect_output("--match match.txt", file, input, output)
}

test "a vote on a computer's proposal is taken back, but not the proposal" with scenarios {
  file = "Dill 3 39 computer\nAnn 4 30\nBo 6 20\n"
  input = "undo\nno\nundo\nundo\nyes\nno\nquit\n"
  output = """
    SHARING THE VANISHING WATERFALL

    Type rules for the details, hint for help with the reasoning, or quit.

    === Round 1 of 3 ===
            votes  water
      Dill      3     39  ##~~~~~~~~~~~~~ <- now
      Ann       4     30  ####..........
      Bo        6     20  ######.......

    It takes 7 of the 13 votes in reach to pass.
    Dill proposes: Dill 29, Ann 10, Bo 0.
    > Ann, do you accept? Type yes or no.
    There's nothing to take back.
    > Ann, do you accept? Type yes or no.
    > Bo, do you accept? Type yes or no.
    Ann's vote is taken back.
    > Ann, do you accept? Type yes or no.
    There's nothing to take back.
    > Ann, do you accept? Type yes or no.
    > Bo, do you accept? Type yes or no.
      For:     Dill (3) and Ann (4)
      Against: Bo (6)
    Passed, by 7 votes to 6.

    --- Standings ---
      round   1  in all
      Dill   29      29
      Ann    10      10
      Bo      0       0
    > Press Enter for the next round, or type quit.

    --- Review of round 1 ---
    Working backward, each proposer's best shares are:
      If it reaches  water  Dill  Ann  Bo
      Bo                20     -    -  20
      Ann               30     -    9  21
      Dill              39    29   10   0

    Dill needed 4 votes from below.
           votes  by waiting  price  offered  cheapest deal
      Ann      4           9     10       10             10
      Bo       6          21     22        0              0
    No majority was cheaper.
    Ann was right to accept 10, since waiting was worth 9.
    Bo's vote couldn't change the result.

    --- Standings ---
      round   1  in all
      Dill   29      29
      Ann    10      10
      Bo      0       0

    The match is unfinished, so nobody wins.
    """
  expect_output("--match match.txt", file, input, output)
}

test "moves are taken back after a fall" with scenarios {
  file = "Ann 3 50\nBo 2 40\nCy 2 30\nDee 2 20\n"
  input = "keep\nno\nno\nno\ncy 2\nyes\nundo\nundo\ncy 20\nyes\nno\nquit\n"
  output = """
    SHARING THE VANISHING WATERFALL

    Type rules for the details, hint for help with the reasoning, or quit.

    === Round 1 of 4 ===
           votes  water
      Ann      3     50  ##~~~~~~~~~~~~~~~~~ <- now
      Bo       2     40  ####..............
      Cy       2     30  ######..........
      Dee      2     20  ########.......

    It takes 5 of the 9 votes in reach to pass.
    > Ann, share out 50 measures, as in "dee 5". You keep the rest.

    Ann proposes: Ann 50, Bo 0, Cy 0, Dee 0.
    > Bo, do you accept? Type yes or no.
    > Cy, do you accept? Type yes or no.
    > Dee, do you accept? Type yes or no.
      For:     Ann (3)
      Against: Bo (2), Cy (2) and Dee (2)
    Rejected, with 3 votes to 6. Ann stays above, out of reach.
    The water falls to Bo's ledge, and shrinks to 40 measures.

           votes  water
      Ann      -      -  ## left above
      Bo       2     40  ####~~~~~~~~~~~~~~ <- now
      Cy       2     30  ######..........
      Dee      2     20  ########.......

    It takes 4 of the 6 votes in reach to pass.
    > Bo, share out 40 measures, as in "dee 5". You keep the rest.

    Bo proposes: Bo 38, Cy 2, Dee 0.
    > Cy, do you accept? Type yes or no.
    > Dee, do you accept? Type yes or no.
    Cy's vote is taken back.
    > Cy, do you accept? Type yes or no.
    Bo's proposal is taken back.
    > Bo, share out 40 measures, as in "dee 5". You keep the rest.

    Bo proposes: Bo 20, Cy 20, Dee 0.
    > Cy, do you accept? Type yes or no.
    > Dee, do you accept? Type yes or no.
      For:     Bo (2) and Cy (2)
      Against: Dee (2)
    Passed, by 4 votes to 2.

    --- Standings ---
      round   1  in all
      Bo     20      20
      Cy     20      20
      Ann     0       0
      Dee     0       0
    > Press Enter for the next round, or type quit.

    --- Review of round 1 ---
    Working backward, each proposer's best shares are:
      If it reaches  water  Ann  Bo  Cy  Dee
      Dee               20    -   -   -   20
      Cy                30    -   -   9   21
      Bo                40    -  30  10    0
      Ann               50   49   0   0    1

    Ann needed 2 votes from below.
           votes  by waiting  price  offered  cheapest deal
      Bo       2          30     31        0              0
      Cy       2          10     11        0              0
      Dee      2           0      1        0              1
    At these prices, the cheapest majority was with Dee.
    It costs 1, and leaves Ann 49.
    Bo was right to refuse 0, since waiting was worth 30.
    Cy was right to refuse 0, since waiting was worth 10.
    Dee was free to refuse 0, since waiting was worth 0.

    Bo needed 2 votes from below.
           votes  by waiting  price  offered  cheapest deal
      Cy       2           9     10       20             10
      Dee      2          21     22        0              0
    At these prices, the cheapest majority was with Cy.
    It costs 10, and leaves Bo 30.
    Cy was right to accept 20, since waiting was worth 9.
    Dee's vote couldn't change the result.

    --- Standings ---
      round   1  in all
      Bo     20      20
      Cy     20      20
      Ann     0       0
      Dee     0       0

    The match is unfinished, so nobody wins.
    """
  expect_output("--match match.txt", file, input, output)
}

test "a gardener may be named Undo" with scenarios {
  file = "Ann 1 100\nUndo 2 10\n"
  input = "undo 5\nundo\nundo 11\nyes\n\nann 11\nundo\nkeep\nyes\n"
  output = """
    SHARING THE VANISHING WATERFALL

    Type rules for the details, hint for help with the reasoning, or quit.

    === Round 1 of 2 ===
            votes  water
      Ann       1    100  ##~~~~~~~~~~~~~~~~~~~~~~~~~~~~~~~~~~ <- now
      Undo      2     10  ####....

    It takes 2 of the 3 votes in reach to pass.
    > Ann, share out 100 measures, as in "undo 5". You keep the rest.

    Ann proposes: Ann 95, Undo 5.
    > Undo, do you accept? Type yes or no.
    Ann's proposal is taken back.
    > Ann, share out 100 measures, as in "undo 5". You keep the rest.

    Ann proposes: Ann 89, Undo 11.
    > Undo, do you accept? Type yes or no.
      For:     Ann (1) and Undo (2)
      Against: nobody
    Passed, by 3 votes to 0.

    --- Standings ---
      round   1  in all
      Ann    89      89
      Undo   11      11
    > Press Enter for the next round, or type quit.

    === Round 2 of 2 ===
            votes  water
      Undo      1    100  ##~~~~~~~~~~~~~~~~~~~~~~~~~~~~~~~~~~ <- now
      Ann       2     10  ####....

    It takes 2 of the 3 votes in reach to pass.
    > Undo, share out 100 measures, as in "ann 5". You keep the rest.

    Undo proposes: Undo 89, Ann 11.
    > Ann, do you accept? Type yes or no.
    Undo's proposal is taken back.
    > Undo, share out 100 measures, as in "ann 5". You keep the rest.

    Undo proposes: Undo 100, Ann 0.
    > Ann, do you accept? Type yes or no.
      For:     Undo (1) and Ann (2)
      Against: nobody
    Passed, by 3 votes to 0.

    --- Review of round 1 ---
    Working backward, each proposer's best shares are:
      If it reaches  water  Ann  Undo
      Undo              10    -    10
      Ann              100   89    11

    Ann needed 1 vote from below.
            votes  by waiting  price  offered  cheapest deal
      Undo      2          10     11       11             11
    No majority was cheaper.
    Undo was right to accept 11, since waiting was worth 10.

    --- Review of round 2 ---
    Working backward, each proposer's best shares are:
      If it reaches  water  Undo  Ann
      Ann               10     -   10
      Undo             100    89   11

    Undo needed 1 vote from below.
           votes  by waiting  price  offered  cheapest deal
      Ann      2          10     11        0             11
    At these prices, the cheapest majority was with Ann.
    It costs 11, and leaves Undo 89.
    It was a mistake for Ann to accept 0, since waiting was worth 10.

    --- Standings ---
      round   1    2  in all
      Undo   11  100     111
      Ann    89    0      89

    Undo wins, with 111 measures.
    """
  expect_output("--match match.txt", file, input, output)
}

test "a week has no undo" with scenarios {
  file = ""
  input = "undo\nquit\n"
  output = """
    SHARING THE VANISHING WATERFALL

    The gardener at the water proposes how to share it. If most of the votes in
    reach agree, it's shared. If not, it falls a ledge and shrinks, and the
    proposer is left above with nothing. The others only vote for more than
    they'd get by waiting. You have a week to win all the water you can.

    Type rules for the details, hint for help with the reasoning, or quit.

    === Monday ===
             votes  water
      You        3     39  ##~~~~~~~~~~~~~ <- now
      Dill       4     30  ####..........
      Elder      6     20  ######.......

    It takes 7 of the 13 votes in reach to pass.
    > Share out 39 measures, as in "elder 5". You keep the rest.
    I can't read that as shares. Give each name a number, or type rules.
    > Share out 39 measures, as in "elder 5". You keep the rest.
    To play these cliffs again, start with --seed 7.
    """
  expect_output("--seed 7", file, input, output)
}

// These are the cases of the ticket on stray keys and words for oneself.

test "q and exit are refused at every prompt of a match" with scenarios {
  file = "Ann 3 39\nDill 4 30 computer\nBo 6 20\n"
  input = "dill 10\nno\n\nq\nexit\nyes\nno\nq\nexit\n\nexit\ni 29 ann 10\nann 10\nyes\n"
  output = """
    SHARING THE VANISHING WATERFALL

    Type rules for the details, hint for help with the reasoning, or quit.

    === Round 1 of 3 ===
            votes  water
      Ann       3     39  ##~~~~~~~~~~~~~ <- now
      Dill      4     30  ####..........
      Bo        6     20  ######.......

    It takes 7 of the 13 votes in reach to pass.
    > Ann, share out 39 measures, as in "bo 5". You keep the rest.

    Ann proposes: Ann 29, Dill 10, Bo 0.
    > Bo, do you accept? Type yes or no.
      For:     Ann (3) and Dill (4)
      Against: Bo (6)
    Passed, by 7 votes to 6.

    --- Standings ---
      round   1  in all
      Ann    29      29
      Dill   10      10
      Bo      0       0
    > Press Enter for the next round, or type quit.

    === Round 2 of 3 ===
            votes  water
      Dill      3     39  ##~~~~~~~~~~~~~ <- now
      Bo        4     30  ####..........
      Ann       6     20  ######.......

    It takes 7 of the 13 votes in reach to pass.
    Dill proposes: Dill 29, Bo 10, Ann 0.
    > Bo, do you accept? Type yes or no.
    That isn't a vote. If you're stuck, type rules.
    > Bo, do you accept? Type yes or no.
    That isn't a vote. If you're stuck, type rules.
    > Bo, do you accept? Type yes or no.
    > Ann, do you accept? Type yes or no.
      For:     Dill (3) and Bo (4)
      Against: Ann (6)
    Passed, by 7 votes to 6.

    --- Standings ---
      round   1   2  in all
      Dill   10  29      39
      Ann    29   0      29
      Bo      0  10      10
    > Press Enter for the next round, or type quit.
    Today's water has been shared.
    > Press Enter for the next round, or type quit.
    Today's water has been shared.
    > Press Enter for the next round, or type quit.

    === Round 3 of 3 ===
            votes  water
      Bo        3     39  ##~~~~~~~~~~~~~ <- now
      Ann       4     30  ####..........
      Dill      6     20  ######.......

    It takes 7 of the 13 votes in reach to pass.
    > Bo, share out 39 measures, as in "dill 5". You keep the rest.
    I can't read that as shares. Give each name a number, or type rules.
    > Bo, share out 39 measures, as in "dill 5". You keep the rest.
    I can't read that as shares. Give each name a number, or type rules.
    > Bo, share out 39 measures, as in "dill 5". You keep the rest.

    Bo proposes: Bo 29, Ann 10, Dill 0.
    > Ann, do you accept? Type yes or no.
      For:     Bo (3) and Ann (4)
      Against: Dill (6)
    Passed, by 7 votes to 6.

    --- Review of round 1 ---
    Working backward, each proposer's best shares are:
      If it reaches  water  Ann  Dill  Bo
      Bo                20    -     -  20
      Dill              30    -     9  21
      Ann               39   29    10   0

    Ann needed 4 votes from below.
            votes  by waiting  price  offered  cheapest deal
      Dill      4           9     10       10             10
      Bo        6          21     22        0              0
    No majority was cheaper.
    Bo's vote couldn't change the result.

    --- Review of round 2 ---
    Working backward, each proposer's best shares are:
      If it reaches  water  Dill  Bo  Ann
      Ann               20     -   -   20
      Bo                30     -   9   21
      Dill              39    29  10    0

    Dill needed 4 votes from below.
           votes  by waiting  price  offered  cheapest deal
      Bo       4           9     10       10             10
      Ann      6          21     22        0              0
    No majority was cheaper.
    Bo was right to accept 10, since waiting was worth 9.
    Ann's vote couldn't change the result.

    --- Review of round 3 ---
    Working backward, each proposer's best shares are:
      If it reaches  water  Bo  Ann  Dill
      Dill              20   -    -    20
      Ann               30   -    9    21
      Bo                39  29   10     0

    Bo needed 4 votes from below.
            votes  by waiting  price  offered  cheapest deal
      Ann       4           9     10       10             10
      Dill      6          21     22        0              0
    No majority was cheaper.
    Ann was right to accept 10, since waiting was worth 9.

    --- Standings ---
      round   1   2   3  in all
      Ann    29   0  10      39
      Dill   10  29   0      39
      Bo      0  10  29      39

    Ann, Dill and Bo tie, with 39 measures each.
    """
  expect_output("--match match.txt", file, input, output)
}

test "q starts a share for Quinn, and only quit leaves" with scenarios {
  file = "Ann 3 39\nQuinn 4 30 computer\nBo 6 20\n"
  input = "q\nq 10\n Q \nno\n QUIT \nyes\n"
  output = """
    SHARING THE VANISHING WATERFALL

    Type rules for the details, hint for help with the reasoning, or quit.

    === Round 1 of 3 ===
             votes  water
      Ann        3     39  ##~~~~~~~~~~~~~ <- now
      Quinn      4     30  ####..........
      Bo         6     20  ######.......

    It takes 7 of the 13 votes in reach to pass.
    > Ann, share out 39 measures, as in "bo 5". You keep the rest.
    I can't read that as shares. Give each name a number, or type rules.
    > Ann, share out 39 measures, as in "bo 5". You keep the rest.

    Ann proposes: Ann 29, Quinn 10, Bo 0.
    > Bo, do you accept? Type yes or no.
    That isn't a vote. If you're stuck, type rules.
    > Bo, do you accept? Type yes or no.
      For:     Ann (3) and Quinn (4)
      Against: Bo (6)
    Passed, by 7 votes to 6.

    --- Standings ---
      round   1  in all
      Ann    29      29
      Quinn  10      10
      Bo      0       0
    > Press Enter for the next round, or type quit.

    --- Review of round 1 ---
    Working backward, each proposer's best shares are:
      If it reaches  water  Ann  Quinn  Bo
      Bo                20    -      -  20
      Quinn             30    -      9  21
      Ann               39   29     10   0

    Ann needed 4 votes from below.
             votes  by waiting  price  offered  cheapest deal
      Quinn      4           9     10       10             10
      Bo         6          21     22        0              0
    No majority was cheaper.
    Bo's vote couldn't change the result.

    --- Standings ---
      round   1  in all
      Ann    29      29
      Quinn  10      10
      Bo      0       0

    The match is unfinished, so nobody wins.
    """
  expect_output("--match match.txt", file, input, output)
}

test "i doesn't give the proposer's share to Ivy" with scenarios {
  file = "Ann 3 39\nIvy 4 30 computer\nBo 6 20\n"
  input = "I 29 bo 10\ni10\nme 29 bo 10\nundo\niv 10\nno\nquit\n"
  output = """
    SHARING THE VANISHING WATERFALL

    Type rules for the details, hint for help with the reasoning, or quit.

    === Round 1 of 3 ===
           votes  water
      Ann      3     39  ##~~~~~~~~~~~~~ <- now
      Ivy      4     30  ####..........
      Bo       6     20  ######.......

    It takes 7 of the 13 votes in reach to pass.
    > Ann, share out 39 measures, as in "bo 5". You keep the rest.
    Type me for your own share, or more of a gardener's name.
    > Ann, share out 39 measures, as in "bo 5". You keep the rest.
    Type me for your own share, or more of a gardener's name.
    > Ann, share out 39 measures, as in "bo 5". You keep the rest.

    Ann proposes: Ann 29, Ivy 0, Bo 10.
    > Bo, do you accept? Type yes or no.
    Ann's proposal is taken back.
    > Ann, share out 39 measures, as in "bo 5". You keep the rest.

    Ann proposes: Ann 29, Ivy 10, Bo 0.
    > Bo, do you accept? Type yes or no.
      For:     Ann (3) and Ivy (4)
      Against: Bo (6)
    Passed, by 7 votes to 6.

    --- Standings ---
      round   1  in all
      Ann    29      29
      Ivy    10      10
      Bo      0       0
    > Press Enter for the next round, or type quit.

    --- Review of round 1 ---
    Working backward, each proposer's best shares are:
      If it reaches  water  Ann  Ivy  Bo
      Bo                20    -    -  20
      Ivy               30    -    9  21
      Ann               39   29   10   0

    Ann needed 4 votes from below.
           votes  by waiting  price  offered  cheapest deal
      Ivy      4           9     10       10             10
      Bo       6          21     22        0              0
    No majority was cheaper.
    Bo's vote couldn't change the result.

    --- Standings ---
      round   1  in all
      Ann    29      29
      Ivy    10      10
      Bo      0       0

    The match is unfinished, so nobody wins.
    """
  expect_output("--match match.txt", file, input, output)
}

test "keep isn't short for Keeper, in reach or not" with scenarios {
  file = "Keeper 3 39\nAnn 4 30\nBo 6 20 computer\n"
  input = "keep 29 bo 10\nk 29 bo 10\nundo\nkeep\nno\nkeep 9 bo 21\nbo 21\nquit\n"
  output = """
    SHARING THE VANISHING WATERFALL

    Type rules for the details, hint for help with the reasoning, or quit.

    === Round 1 of 3 ===
              votes  water
      Keeper      3     39  ##~~~~~~~~~~~~~ <- now
      Ann         4     30  ####..........
      Bo          6     20  ######.......

    It takes 7 of the 13 votes in reach to pass.
    > Keeper, share out 39 measures, as in "bo 5". You keep the rest.
    Type me for your own share, or more of a gardener's name.
    > Keeper, share out 39 measures, as in "bo 5". You keep the rest.

    Keeper proposes: Keeper 29, Ann 0, Bo 10.
    > Ann, do you accept? Type yes or no.
    Keeper's proposal is taken back.
    > Keeper, share out 39 measures, as in "bo 5". You keep the rest.

    Keeper proposes: Keeper 39, Ann 0, Bo 0.
    > Ann, do you accept? Type yes or no.
      For:     Keeper (3)
      Against: Ann (4) and Bo (6)
    Rejected, with 3 votes to 10. Keeper stays above, out of reach.
    The water falls to Ann's ledge, and shrinks to 30 measures.

              votes  water
      Keeper      -      -  ## left above
      Ann         4     30  ####~~~~~~~~~~ <- now
      Bo          6     20  ######.......

    It takes 6 of the 10 votes in reach to pass.
    > Ann, share out 30 measures, as in "bo 5". You keep the rest.
    Type me for your own share, or more of a gardener's name.
    > Ann, share out 30 measures, as in "bo 5". You keep the rest.

    Ann proposes: Ann 9, Bo 21.
      For:     Ann (4) and Bo (6)
      Against: nobody
    Passed, by 10 votes to 0.

    --- Standings ---
      round    1  in all
      Bo      21      21
      Ann      9       9
      Keeper   0       0
    > Press Enter for the next round, or type quit.

    --- Review of round 1 ---
    Working backward, each proposer's best shares are:
      If it reaches  water  Keeper  Ann  Bo
      Bo                20       -    -  20
      Ann               30       -    9  21
      Keeper            39      29   10   0

    Keeper needed 4 votes from below.
           votes  by waiting  price  offered  cheapest deal
      Ann      4           9     10        0             10
      Bo       6          21     22        0              0
    At these prices, the cheapest majority was with Ann.
    It costs 10, and leaves Keeper 29.
    Ann was right to refuse 0, since waiting was worth 9.

    Ann needed 2 votes from below.
          votes  by waiting  price  offered  cheapest deal
      Bo      6          20     21       21             21
    No majority was cheaper.

    --- Standings ---
      round    1  in all
      Bo      21      21
      Ann      9       9
      Keeper   0       0

    The match is unfinished, so nobody wins.
    """
  expect_output("--match match.txt", file, input, output)
}

test "gardeners may be named I and Keep" with scenarios {
  file = "Ann 3 50\nI 2 40\nKeep 2 30 computer\nIvy 2 20 computer\n"
  input = "i 5 keep 6\nyes\nquit\n"
  output = """
    SHARING THE VANISHING WATERFALL

    Type rules for the details, hint for help with the reasoning, or quit.

    === Round 1 of 4 ===
            votes  water
      Ann       3     50  ##~~~~~~~~~~~~~~~~~ <- now
      I         2     40  ####..............
      Keep      2     30  ######..........
      Ivy       2     20  ########.......

    It takes 5 of the 9 votes in reach to pass.
    > Ann, share out 50 measures, as in "ivy 5". You keep the rest.

    Ann proposes: Ann 39, I 5, Keep 6, Ivy 0.
    > I, do you accept? Type yes or no.
      For:     Ann (3) and I (2)
      Against: Keep (2) and Ivy (2)
    Passed, by 5 votes to 4.

    --- Standings ---
      round   1  in all
      Ann    39      39
      Keep    6       6
      I       5       5
      Ivy     0       0
    > Press Enter for the next round, or type quit.

    --- Review of round 1 ---
    Working backward, each proposer's best shares are:
      If it reaches  water  Ann   I  Keep  Ivy
      Ivy               20    -   -     -   20
      Keep              30    -   -     9   21
      I                 40    -  30    10    0
      Ann               50   49   0     0    1

    Ann needed 2 votes from below.
            votes  by waiting  price  offered  cheapest deal
      I         2          30     31        5              0
      Keep      2          10     11        6              0
      Ivy       2           0      1        0              1
    6 was too little for Keep, at a price of 11.
    Ivy could have been won over for 1, but got no offer.
    At these prices, the cheapest majority was with Ivy.
    It costs 1, and leaves Ann 49.
    It was a mistake for I to accept 5, since waiting was worth 30.

    --- Standings ---
      round   1  in all
      Ann    39      39
      Keep    6       6
      I       5       5
      Ivy     0       0

    The match is unfinished, so nobody wins.
    """
  expect_output("--match match.txt", file, input, output)
}

test "i is refused in the same words where it starts two names" with scenarios {
  file = "Ann 3 39\nIan 4 30 computer\nIvy 6 20 computer\n"
  input = "i 10\nia 10\nundo\n\ncliff\nhint\nundo\nmaybe\nno\nquit\n"
  output = """
    SHARING THE VANISHING WATERFALL

    Type rules for the details, hint for help with the reasoning, or quit.

    === Round 1 of 3 ===
           votes  water
      Ann      3     39  ##~~~~~~~~~~~~~ <- now
      Ian      4     30  ####..........
      Ivy      6     20  ######.......

    It takes 7 of the 13 votes in reach to pass.
    > Ann, share out 39 measures, as in "ivy 5". You keep the rest.
    Type me for your own share, or more of a gardener's name.
    > Ann, share out 39 measures, as in "ivy 5". You keep the rest.

    Ann proposes: Ann 29, Ian 10, Ivy 0.
      For:     Ann (3) and Ian (4)
      Against: Ivy (6)
    Passed, by 7 votes to 6.

    --- Standings ---
      round   1  in all
      Ann    29      29
      Ian    10      10
      Ivy     0       0
    > Press Enter for the next round, or type quit.
    Today's water has been shared.
    > Press Enter for the next round, or type quit.

    === Round 2 of 3 ===
           votes  water
      Ian      3     39  ##~~~~~~~~~~~~~ <- now
      Ivy      4     30  ####..........
      Ann      6     20  ######.......

    It takes 7 of the 13 votes in reach to pass.
    Ian proposes: Ian 29, Ivy 10, Ann 0.
    > Ann, do you accept? Type yes or no.
           votes  water
      Ian      3     39  ##~~~~~~~~~~~~~ <- now
      Ivy      4     30  ####..........
      Ann      6     20  ######.......

    It takes 7 of the 13 votes in reach to pass.
    Ian proposes: Ian 29, Ivy 10, Ann 0.
    > Ann, do you accept? Type yes or no.
    Working backward, each proposer's best shares are:
      If it reaches  water  Ian  Ivy  Ann
      Ann               20    -    -   20
    Carry on from there, or type hint for the next step.
    > Ann, do you accept? Type yes or no.
    There's nothing to take back.
    > Ann, do you accept? Type yes or no.
    That isn't a vote. If you're stuck, type rules.
    > Ann, do you accept? Type yes or no.
      For:     Ian (3) and Ivy (4)
      Against: Ann (6)
    Passed, by 7 votes to 6.

    --- Standings ---
      round   1   2  in all
      Ian    10  29      39
      Ann    29   0      29
      Ivy     0  10      10
    > Press Enter for the next round, or type quit.

    --- Review of round 1 ---
    Working backward, each proposer's best shares are:
      If it reaches  water  Ann  Ian  Ivy
      Ivy               20    -    -   20
      Ian               30    -    9   21
      Ann               39   29   10    0

    Ann needed 4 votes from below.
           votes  by waiting  price  offered  cheapest deal
      Ian      4           9     10       10             10
      Ivy      6          21     22        0              0
    No majority was cheaper.

    --- Review of round 2 ---
    Working backward, each proposer's best shares are:
      If it reaches  water  Ian  Ivy  Ann
      Ann               20    -    -   20
      Ivy               30    -    9   21
      Ian               39   29   10    0

    Ian needed 4 votes from below.
           votes  by waiting  price  offered  cheapest deal
      Ivy      4           9     10       10             10
      Ann      6          21     22        0              0
    No majority was cheaper.
    Ann's vote couldn't change the result.

    --- Standings ---
      round   1   2  in all
      Ian    10  29      39
      Ann    29   0      29
      Ivy     0  10      10

    The match is unfinished, so nobody wins.
    """
  expect_output("--match match.txt", file, input, output)
}

test "a finished day outlasts rules, cliff, hint and undo" with scenarios {
  file = ""
  input = "dill 10\nrules\n\ncliff\nhint\nrules\nundo\nq\nyes\n"
  output = """
    SHARING THE VANISHING WATERFALL

    The gardener at the water proposes how to share it. If most of the votes in
    reach agree, it's shared. If not, it falls a ledge and shrinks, and the
    proposer is left above with nothing. The others only vote for more than
    they'd get by waiting. You have a week to win all the water you can.

    Type rules for the details, hint for help with the reasoning, or quit.

    === Monday ===
             votes  water
      You        3     39  ##~~~~~~~~~~~~~ <- now
      Dill       4     30  ####..........
      Elder      6     20  ######.......

    It takes 7 of the 13 votes in reach to pass.
    > Share out 39 measures, as in "elder 5". You keep the rest.

    You propose: you 29, Dill 10, Elder 0.
      For:     you (3) and Dill (4)
      Against: Elder (6)
    Passed, by 7 votes to 6.

    --- Review ---
    Working backward, each proposer's best shares are:
      If it reaches  water  You  Dill  Elder
      Elder             20    -     -     20
      Dill              30    -     9     21
      You               39   29    10      0

    You needed 4 votes from below.
             votes  by waiting  price  offered  cheapest deal
      Dill       4           9     10       10             10
      Elder      6          21     22        0              0
    No majority was cheaper.

    You carry home 29 measures. No play could win more.
    > Press Enter for the next day, or type quit.
    The gardener on the water's ledge proposes shares, in whole measures that add
    up to all of the water. They and everyone below them vote. It takes more than
    half of those votes to pass. Otherwise the water falls one ledge and shrinks,
    and the proposer is left above, with no vote and no share.

    The other gardeners reason backward. The last would take all that's left. So
    the one above knows its price, buys the cheapest majority and keeps the rest,
    and so on up the cliff. Between equally cheap majorities, a proposer favors
    the nearer gardener. A gardener accepts more than it expects from waiting, and
    refuses the same or less, so even one who expects nothing costs 1 measure.
    On the top ledge a gardener only guesses at your price. It may be wrong.

      aster 5 fern 3   give these shares and keep the rest (a5 f3 works too)
      22 5 0 3         give every share, from yours down
      keep             propose to keep it all
      yes, no          vote on someone else's shares
      hint             see one more step of the backward reasoning
      cliff            see the cliff again
      quit             stop playing
    > Press Enter for the next day, or type quit.

    === Tuesday ===
              votes  water
      Clover      5     36  ##~~~~~~~~~~~~ <- now
      You         4     26  ####.........
      Dill        6     15  ######.....

    It takes 8 of the 15 votes in reach to pass.
    Clover proposes: Clover 29, you 7, Dill 0.
    > Do you accept? Type yes or no.
              votes  water
      Clover      5     36  ##~~~~~~~~~~~~ <- now
      You         4     26  ####.........
      Dill        6     15  ######.....

    It takes 8 of the 15 votes in reach to pass.
    Clover proposes: Clover 29, you 7, Dill 0.
    > Do you accept? Type yes or no.
    Working backward, each proposer's best shares are:
      If it reaches  water  Clover  You  Dill
      Dill              15       -    -    15
    Carry on from there, or type hint for the next step.
    > Do you accept? Type yes or no.
    The gardener on the water's ledge proposes shares, in whole measures that add
    up to all of the water. They and everyone below them vote. It takes more than
    half of those votes to pass. Otherwise the water falls one ledge and shrinks,
    and the proposer is left above, with no vote and no share.

    The other gardeners reason backward. The last would take all that's left. So
    the one above knows its price, buys the cheapest majority and keeps the rest,
    and so on up the cliff. Between equally cheap majorities, a proposer favors
    the nearer gardener. A gardener accepts more than it expects from waiting, and
    refuses the same or less, so even one who expects nothing costs 1 measure.
    On the top ledge a gardener only guesses at your price. It may be wrong.

      aster 5 fern 3   give these shares and keep the rest (a5 f3 works too)
      22 5 0 3         give every share, from yours down
      keep             propose to keep it all
      yes, no          vote on someone else's shares
      hint             see one more step of the backward reasoning
      cliff            see the cliff again
      quit             stop playing
    > Do you accept? Type yes or no.
    That isn't a vote. If you're stuck, type rules.
    > Do you accept? Type yes or no.

    === Your garden ===
              won  best  hints
      Monday   29    29      0  --<-<@
      In all   29    29      0

    Your garden is in full bloom.
    To play these cliffs again, start with --seed 7.
    """
  expect_output("--seed 7", file, input, output)
}
