// These tests run the real main on a simulated machine.
import server/scenarios { CommandResult, read_file, run_command, write_file }

const timer: Text = List
  .filled_by(27, i => 60 + 407 * i)
  .filter(second => not (3600 < second < 7200))
  .map(second => "{second}\n")
  .join("")

const log = timer.replace("\n", ",Leeds\n") + "100,York\n5000,York\n7300,York\n"

fn with_tool(scene: fn()) {
  scenarios.run(
    main,
    autostart: false,
    files: [
      ("few", "100\n5000\n7300\n"),
      ("spans", "0,3600\n7200,10800\n"),
      ("empty", ""),
      ("flap", "100\n110\n141\n"),
      ("timer", timer),
      ("log", log),
      ("lucky", "25441\n144724\n16261\n65703\n131642\n"),
      ("lucky-spans", "10607,91568\n128397,162144\n"),
    ],
    scene,
  )
}

fn refusal(exit_code: u8, message: Str) -> CommandResult {
  CommandResult { exit_code, stderr: "spiral: {message}\n" }
}

const quick = "--shortest 5m --shuffles 19"

test "a rhythm is announced with its evidence" with scenarios {
  with_tool(() => {
    expect run_command("timer spans {quick}").stderr == """
      Dropouts repeat every 6m 47s.
      18 of 18 monitored repeats had a dropout within 0.56s.
      The best score, 92.40, beats all 19 shuffled records, whose best is 11.80.
      Monitoring began at 1970-01-01T00:00:00Z.
      18 dropouts in 18 bursts, with 2h monitored out of 3h.
      Tried periods from 5m to 1h 30m, with times good to 1s and seed 1.

      """
  })
}

test "a record with no rhythm is said to have none" with scenarios {
  with_tool(() => {
    expect run_command("few spans {quick}").stderr == """
      No rhythm found.
      The best score, 0.00, was matched or beaten by 19 of 19 shuffled records.
      Monitoring began at 1970-01-01T00:00:00Z.
      3 dropouts in 2 bursts, with 2h monitored out of 3h.
      Tried periods from 5m to 1h 30m, with times good to 20s and seed 1.
      Not scored: 1 outside the monitored spans.

      """
    expect run_command("empty spans {quick}").stderr.starts_with("No rhythm found.")
  })
}

test "an empty log is searched, with its spans sorted and joined" with scenarios {
  with_tool(() => {
    write_file(
      "overlapping",
      """
        2026-03-03T06:00:00Z,2026-03-04T00:00:00Z
        2026-03-02T00:00:00Z,2026-03-02T10:00:00Z
        2026-03-02T08:00:00Z,2026-03-02T20:00:00Z
        """,
    )
    result = run_command("empty overlapping -o chart.svg")
    expect result.exit_code == 0 and result.stderr == """
      No rhythm found.
      The best score, 0.00, was matched or beaten by 99 of 99 shuffled records.
      Monitoring began at 2026-03-02T00:00:00Z.
      0 dropouts in 0 bursts, with 1d 14h monitored out of 2d.
      Tried periods from 10m to 1d, with times good to 1m and seed 1.

      """
  })
}

test "a period that loses to the shuffles once it's fitted isn't announced" with scenarios {
  with_tool(() => {
    result = run_command("lucky lucky-spans --shuffles 19")
    expect result.stderr.lines()[..3] == [
      "No rhythm found.",
      "The best score, 14.26, beats all 19 shuffled records, whose best is 14.25.",
      "But once its period is fitted, it only scores 10.82.",
    ]

    expect not result.stdout.contains("class='repeat")
  })
}

test "the same seed gives the same chart, printed or saved" with scenarios {
  with_tool(() => {
    printed = run_command("timer spans {quick}").stdout
    expect printed.starts_with("<svg") and printed.contains("Dropouts repeat every 6m 47s")
    expect run_command("timer spans {quick} -o chart.svg").stdout == ""
    expect read_file("chart.svg") == printed
  })
}

test "a chart that can't be saved is an error, and never replaces an input" with scenarios {
  with_tool(() => {
    expect run_command("few spans {quick} -o nowhere/chart.svg").exit_code == 3
    expect run_command("few spans -o ./few") == refusal(2, "--out is an input")
    expect run_command("few spans -o spans") == refusal(2, "--out is an input")
  })
}

test "a refusal writes no chart, and leaves the inputs as they were" with scenarios {
  with_tool(() => {
    write_file("unsure", each("2026-10-25 01:30:00\n", "2026-03-29 01:30:00\n"))
    expect run_command("unsure spans -o chart.svg --zone Europe/London").exit_code == 1
    expect read_file("chart.svg") is none
    expect run_command("few spans -o ./spans") == refusal(2, "--out is an input")
    expect read_file("spans") == "0,3600\n7200,10800\n"
  })
}

test "--burst says which dropouts count as one" with scenarios {
  with_tool(() => {
    expect run_command("flap spans {quick}").stderr.contains("3 dropouts in 1 burst,")
    expect run_command("flap spans {quick} --burst 20s").stderr.contains("3 dropouts in 2 bursts,")
  })
}

test "a low --longest lowers the default for --shortest" with scenarios {
  with_tool(() => {
    expect run_command("timer spans --longest 4m --shuffles 19").stderr.contains("from 1m to 4m,")
  })
}

test "options that can't be met are refused" with scenarios {
  with_tool(() => {
    expect run_command("few spans --shortest 2h")
      == refusal(1, "the record is too short for three repeats 2h apart")
    expect run_command("few spans --shortest 1h --longest 5m")
      == refusal(2, "--shortest is above --longest")
    for option in ["--shuffles 18", "--shortest 999ms", "--resolution 0s"] {
      expect run_command("few spans {option}").exit_code == 2
    }
  })
}

test "input that can't be used is refused" with scenarios {
  with_tool(() => {
    expect run_command("x spans") == refusal(2, "\"x\": no such file or folder")
    expect run_command("few few") == refusal(1, "few:1: expected a start time and an end time")
    expect run_command("few empty") == refusal(1, "there are no monitored spans")
  })
}

test "--branch gives what the branch gets alone, and then its name" with scenarios {
  with_tool(() => {
    write_file("named-spans", "0,3600\n3600,7200,Hull\n7200,10800,Leeds\n7200,10800,York\n")
    for (name, file) in [("Leeds", "timer"), ("York", "few")] {
      alone = run_command("{file} spans {quick}")
      chosen = run_command("log named-spans {quick} --branch {name}")
      expect chosen.stderr == alone.stderr + "Branch: {name}.\n"
      (added, kept) = (">Branch: {name}.</text>", chosen.stdout.lines())
      expect kept[kept.size - 3].ends_with(added)
      expect kept.filter(line => not line.ends_with(added)) == alone.stdout.lines()
    }
  })
}

test "--branch has to name a branch" with scenarios {
  with_tool(() => {
    expect run_command("log spans --branch leeds") == refusal(2, "no branch is named \"leeds\"")
    expect run_command("few spans --branch York") == refusal(2, "no branch is named \"York\"")
  })
}

test "a missing or empty name is refused, and so is a branch with no span" with scenarios {
  with_tool(() => {
    write_file("mixed", "# export\n1,Leeds\n2\n3,\n")
    write_file("blank", "0,9\n0,9, \n")
    write_file("leeds", "0,10800,Leeds\n")
    missing = "expected a branch's name, since other lines have one"
    expect run_command("mixed spans") == refusal(1, "mixed:3: {missing}")
    expect run_command("few leeds") == refusal(1, "few:1: {missing}")
    expect run_command("few blank") == refusal(1, "blank:2: the branch's name is empty")
    expect run_command("log leeds") == refusal(1, "there are no monitored spans for \"York\"")
  })
}

test "a log with names gets a line and a panel for each branch" with scenarios {
  with_tool(() => {
    write_file("own", "0,3600,Leeds\n7200,10800,Leeds\n0,200,York\n0,10800,<Bath> & \u{1}\n")
    result = run_command("log own {quick}")
    expect result.exit_code == 0 and result.stderr == """
      Branches with a rhythm: 1 of 3.
      Leeds: every 6m 47s, 18 of 18 monitored repeats.
      <Bath> & \\x01: no rhythm.
      York: too short to search.
        Not scored: 2 outside the monitored spans.

      """

    panels = result.stdout.split_text("class='panel'").list()[1..]
    expect panels.map(panel => (panel.count("<circle"), panel.count("class='bar'")))
      == [(18, 1), (0, 1), (3, 0)]
    expect panels[1].contains("xml:space='preserve'>&lt;Bath&gt; &amp; \u{fffd}: no rhythm.<")
    expect run_command("log own {quick} --branch York")
      == refusal(1, "the record is too short for three repeats 5m apart")
    expect run_command("log own --shortest 1h --longest 5m")
      == refusal(2, "--shortest is above --longest")
    expect run_command("log own {quick} -o nowhere/chart.svg").exit_code == 3
  })
}

const milliseconds =
  "spiral: every name is three digits. If those are milliseconds, write a dot for the comma.\n"

test "names that may all be milliseconds get a hint, and nothing else changes" with scenarios {
  with_tool(() => {
    write_file("digits", log.replace("Leeds", "005").replace("York", "990"))
    write_file("letters", log.replace("Leeds", "Ayr").replace("York", "Ely"))
    write_file("named-spans", "0,3600\n7200,10800\n0,10800,Hull\n")
    write_file("bad-spans", "0,000,10800,000\n")
    rest = each(
      "spans {quick}",
      "named-spans {quick}",
      "spans {quick} --branch Ayr",
      "spans --branch Bath",
      "bad-spans",
    )

    plain = run_command("letters {rest}")
    hinted = run_command("digits {rest.replace("Ayr", "005")}")
    expect hinted.exit_code == plain.exit_code
    expect hinted.stdout == plain.stdout.replace("Ayr", "005").replace("Ely", "990")
    expect hinted.stderr == milliseconds + plain.stderr.replace("Ayr", "005").replace("Ely", "990")
  })
}

test "there's no such hint unless every dropout's name is three digits" with scenarios {
  with_tool(() => {
    write_file("digit-spans", "0,10800\n0,10800,123\n")
    other = each("", ",", ",12", ",1234", ",12a", ",+12", ",1.2", ",1 2", ",١٢٣", ",１")
    write_file("some", each("", "100,123\n200{other}\n", "100{other}\n200,123\n"))
    expect not run_command("some digit-spans --shortest 1h").stderr.contains("milliseconds")
  })
}

test "--zone has to name a zone" with scenarios {
  with_tool(() => {
    for name in ["Europe/Leeds", "europe/london", "localtime", "+01:00"] {
      expect run_command("x spans --zone {name}") == refusal(2, "no time zone is named \"{name}\"")
    }
  })
}

test "a local time that isn't one moment is refused, with what to do about it" with scenarios {
  with_tool(() => {
    write_file("spring", "1\n2026-03-08 02:30:00\n")
    write_file("autumn", "2026-10-31 01:30:00,2026-11-01 01:30:00\n")
    no_zone = "the time has no offset, so give its zone, as in --zone Europe/London"
    expect run_command("spring spans") == refusal(1, "spring:2: {no_zone}")
    expect run_command("few autumn") == refusal(1, "autumn:1: {no_zone}")

    skipped = "the zone's clocks skipped this time, so check --zone, or add the time's offset"
    twice = "the zone's clocks showed this time twice, so add its offset"
    expect run_command("spring spans --zone America/New_York") == refusal(1, "spring:2: {skipped}")
    expect run_command("few autumn --zone America/New_York")
      == refusal(1, "autumn:1: {twice}: -04:00 for the first, or -05:00 for the second")
  })
}

test "--zone changes the times that are shown, and nothing else" with scenarios {
  with_tool(() => {
    // This zone was ten hours ahead, and these records are in the first three hours of 1970.
    command = each("timer spans", "log spans", "log spans --branch York")
    utc = run_command("{command} {quick}")
    local = run_command("{command} {quick} --zone Australia/Brisbane")
    expect local.exit_code == 0 and local.stdout.contains("+10:00</title></circle>")
    for (before, after) in [(utc.stdout, local.stdout), (utc.stderr, local.stderr)] {
      expect after
        == before.replace("01T0", "01T1").replace("Z<", "+10:00<").replace("Z.", "+10:00.")
    }
  })
}
