// Runs the real main on a simulated computer. The tests of what it prints are in src/tests, with a
// file for each topic.
import server/scenarios { start_command }

// 60 m³ a minute for half an hour.
const steady = "minute,flow\n0,1\n30,1\n"

const storm: [u8] = embed "../records/storm.csv"

// The computer has two records: steady.csv and records/storm.csv.
pub fn with_tool(scene: fn()) {
  files = [("steady.csv", steady.bytes), ("records/storm.csv", storm)]
  scenarios.run(main, autostart: false, files: files, scene)
}

test "output that's lost is reported" with scenarios {
  options = each("", "-v")
  with_tool(() => {
    process = start_command(options, has_piped_output: true)
    process.close_output()
    process.type_text(steady)
    process.close_input()
    expect process.wait_for_exit(1s) == 3
    expect process.stderr().starts_with("sampler: the output is incomplete")
  })
}
