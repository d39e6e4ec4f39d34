// The help, and the options that the command refuses.
import server/scenarios { run_command }
import /src/main { with_tool }

test "the whole help is printed, and nothing is run" with scenarios {
  options = each("--help", "-h", "steady.csv -vh")
  with_tool(() => {
    result = run_command(options)
    expect result.exit_code == 0 and result.stderr == ""
    expect result.stdout.starts_with("usage: sampler [options] [RECORD]\nRuns a simulated")
    expect result.stdout.ends_with("as it happens\n  -h, --help\n")
  })
}

test "--help lists --flush" with scenarios {
  with_tool(() => { expect run_command("--help").stdout.contains("--flush ML") })
}

// Each command line has to exit with 2 and print nothing but an error, which includes that message.
fn expect_refused(cases: [(Str, Str)]) {
  with_tool(() => {
    for (options, message) in cases {
      result = run_command("steady.csv {options}")
      expect result.exit_code == 2 and result.stdout == "" and result.stderr.contains(message)
    }
  })
}

test "settings that can't work are refused" with scenarios {
  expect_refused([
    ("--dose 901", "--dose is more than nine tenths of --bottle"),
    ("--dose 451 --bottle 500", "--dose is more than nine tenths of --bottle"),
    ("--height 8.1", "--hose is too short to reach down --height"),
    ("--height nan", "--height"),
    ("--interval 0", "--interval"),
  ])
}

test "a wrong --start, --stop or --hold is refused by name" with scenarios {
  expect_refused([
    ("--start 1 --stop 1.5", "--stop is more than --start"),
    ("--start 1.0001 --stop 1.0002", "--stop is more than --start"),
    ("--stop 1", "--stop needs --start"),
    ("--hold 60", "--hold needs --start"),
    ("--start 0.0009", "--start must be"),
    ("--start 100000.1", "--start must be"),
    ("--start nan", "--start has to be"),
    ("--start 1 --stop 0", "--stop must be"),
    ("--start 1 --hold -1", "--hold must be"),
    ("--start 1 --hold 1.5", "--hold has to be"),
    ("--start 1 --hold 10081", "--hold must be"),
  ])
}

test "a wrong --flush is refused by name" with scenarios {
  expect_refused([
    ("--flush 500", "--flush needs --start"),
    ("--start 1 --flush 49", "--flush must be"),
    ("--start 1 --flush 10001 --bottle 20000", "--flush must be"),
    ("--start 1 --flush 200.5", "--flush has to be"),
    ("--start 1 --flush 901", "--flush is more than nine tenths of --bottle"),
    ("--start 1 --flush 900 --bottle 999", "--flush is more than nine tenths of --bottle"),
  ])
}
