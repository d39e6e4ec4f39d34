// These tests run the real main on a simulated computer.
import server/scenarios { CommandResult, run_command }
import ./firmware/cycle

// 60 m³ a minute for half an hour.
const steady = "minute,flow\n0,1\n30,1\n"

fn with_tool(scene: fn()) {
  scenarios.run(main, autostart: false, files: [("steady.csv", steady)], scene)
}

fn words(line: Str) -> Text { line.words().list().join(" ") }

fn refusal(exit_code: Int, message: Str) -> CommandResult {
  CommandResult { exit_code, stderr: "sampler: {message}\n" }
}

test "every bottle is listed, with its times and contents" with scenarios {
  with_tool(() => {
    result = run_command("steady.csv --interval 300 --height 0 --leaves 0")
    expect result.exit_code == 0 and result.stderr == ""

    lines = result.stdout.lines().map(line => words(line))
    expect lines[0] == "Bottle First Last Every m3 Good Interrupted Missed Estimated mL Actual mL"
    expect lines[1] == "1 0:05 0:20 300 4 0 0 800 796"
    expect lines[2] == "2 0:25 0:30 300 2 0 0 400 398"
    expect lines[3] == "3 - - 300 0 0 0 0 0"
    expect lines[24] == "24 - - 4800 0 0 0 0 0"
    expect lines[26] == "The record ended with 23 of the bottles still open."
    expect lines[27] == "Flow: 1800 m3 in all, 1800 m3 of it covered by good doses."
  })
}

test "it says when the bottles ran out, and how much flow they cover" with scenarios {
  with_tool(() => {
    lines = run_command("--interval 300 --dose 900 --leaves 0", input: "0,1\n600,1").stdout.lines()
    expect lines[26] == "The bottles ran out at 5:40."
    expect lines[27] == "Flow: 36000 m3 in all, 20400 m3 of it covered by good doses."
  })
}

test "--verbose prints each sample, however it went" with scenarios {
  with_tool(() => {
    expect run_command("steady.csv -v --leaves 0").stdout.lines()[0]
      == "0:17 bottle 1: good, 200 mL in 25.4 turns at a lift of 4.5 m"
    expect run_command("steady.csv -v --interval 20 --hose 20 --height 20").stdout.lines()[0]
      == "0:01 bottle 1: missed, no water drawn (2 more missed, too close together)"
  })
}

test "an interrupted dose is never printed as good" {
  sample = sampler.Sample {
    minute: 61,
    slot: 2,
    dose: cycle.Dose { is_good: false, estimated_ml: 56, lift_mm: 4700, pulses: 96 },
    skipped: 0,
  }

  expect report.sample_line(sample)
    == "1:01 bottle 3: interrupted, 56 mL in 8.0 turns at a lift of 4.7 m\n"
}

test "a bad record is refused, with its line" with scenarios {
  with_tool(() => {
    expect run_command("", input: "# rain\n0,1\n\n5,wet\n")
      == refusal(1, "line 4: the flow has to be a number from 0 to 100000")
    expect run_command("-", input: "5,1\n5,2\n")
      == refusal(1, "line 2: the minute has to be later than the one before")
    expect run_command("", input: "minute,flow\n") == refusal(1, "the record has no readings")
    expect run_command("x") == refusal(2, "\"x\": no such file or folder")
  })
}

test "settings that can't work are refused" with scenarios {
  with_tool(() => {
    for (options, message) in [
      ("--dose 901", "--dose is more than nine tenths of --bottle"),
      ("--height 8.1", "--hose is too short to reach down --height"),
      ("--height nan", "--height"),
      ("--interval 0", "--interval"),
    ] {
      result = run_command("steady.csv {options}")
      expect result.exit_code == 2 and result.stdout == "" and result.stderr.contains(message)
    }
  })
}

test "it says when the battery stopped it" with scenarios {
  with_tool(() => {
    lines = run_command("steady.csv --battery 100").stdout.lines()
    expect lines[26] == "The battery was too low for another sample at 0:01."
    expect lines[28] == "Battery: 0 of 100 mAh used."
  })
}
