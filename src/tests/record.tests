// How the command reads a flow record, and which records it refuses.
import server/scenarios { CommandResult, run_command }
import /src/main { with_tool }
import ./output { printed }

fn refusal(exit_code: Int, message: Str) -> CommandResult {
  CommandResult { exit_code, stderr: "sampler: {message}\n" }
}

test "a bad record is refused, with its line" with scenarios {
  with_tool(() => {
    expect run_command("", input: "# rain\n0,1\n\n5,wet\n")
      == refusal(1, "line 4: the flow has to be a number from 0 to 100000")
    expect run_command("-", input: "5,1\n5,2\n")
      == refusal(1, "line 2: the minute has to be later than the one before")
    expect run_command("", input: "minute,flow\n") == refusal(1, "the record has no readings")
    expect run_command("", input: "# the gauge was dry\nminute,flow\n")
      == refusal(1, "the record has no readings")
    expect run_command("x") == refusal(2, "\"x\": no such file or folder")
  })
}

test "after a mistake, the samples so far are printed but the table isn't" with scenarios {
  with_tool(() => {
    result = run_command("-v --leaves 0", input: "0,1\n20,1\n20,2\n")
    expect result.exit_code == 1 and result.stdout.lines().size == 1
    expect result.stdout.starts_with("0:17 bottle 1: good")
  })
}

test "a mistake's line number counts the heading and blank lines" with scenarios {
  with_tool(() => {
    expect run_command("-v --leaves 0", input: "minute,flow\n0,2\n\n20,2\n15,3\n")
      == CommandResult {
        ..refusal(1, "line 5: the minute has to be later than the one before"),
        stdout: """
          0:09 bottle 1: good, 200 mL in 24.8 turns at a lift of 4.3 m
          0:17 bottle 1: good, 200 mL in 24.8 turns at a lift of 4.3 m

          """,
      }
  })
}

test "a line may have 65,536 bytes with its ending, and no more" with scenarios {
  with_tool(() => {
    comment = "#".repeat(65_535)
    expect run_command("", input: "0,1\n{comment}\n").exit_code == 0
    expect run_command("", input: "0,1\n{comment}#\n")
      == refusal(2, "\"standard input\": line 2 is too long")
  })
}

const inner_cr = "there's a CR inside the line, and lines must end with LF or CR LF"

test "a CR inside a line is refused, even in a comment" with scenarios {
  with_tool(() => {
    for (input, line) in [
      ("0,1 # a\r10,1\r20,5\r", 1),
      ("0,1\n10,1 # gauge\r20,5\r30,5\n", 2),
      ("0,1\r10,1\r", 1),
      ("0,1\n\n# gauge\r10,1\n", 3),
      ("minute,flow # gauge\r0,1\n10,1\n", 1),
      ("0,\r1\n", 1),
      ("0,1 \r # gauge\n", 1),
    ] {
      expect run_command("", input) == refusal(1, "line {line}: {inner_cr}")
    }
  })
}

test "a CR at either end of a line is ignored" with scenarios {
  input = "# gauge 7\r\nminute,flow\r\n0,1 # a\r\r\n\r10,1\r\n20,5\r\n30,5 # last\r"
  options = "--leaves 0"
  with_tool(() => {
    expect printed(options, input) == """
      Bottle  First  Last  Every m3  Good  Interrupted  Missed  Estimated mL  Actual mL
           1   0:14  0:26      1000     4            0       0           800        799
           2   0:29  0:29      1000     1            0       0           200        200

      The record ended with 23 of the bottles still open.
      Flow: 5400 m3 in all, 5000 m3 of it covered by good doses.
      Battery: 143 of 7000 mAh used.

      """
  })
}

table Remark | text: Str {
  bare       | ""
  inline     | " # gauge"
  below      | "\n# gauge"
  empty      | "#"
}

table LineEnd | text: Str {
  lf          | "\n"
  cr_lf       | "\r\n"
  cr          | "\r"
  cr_cr_lf    | "\r\r\n"
  lf_cr       | "\n\r"
  spaced_cr   | " \r\t"
  spaced_lf   | "\r \n \r "
}

test "however its lines end, a record's readings are all used, or a line is refused" (
  endings: [(Remark, LineEnd); 4],
) with scenarios {
  var input = "", plain = "", joined_line: Int? = none
  for at, (remark, line_end) in endings {
    reading = "{10 * at},{at * at + 1}"
    plain += "{reading}\n"
    input += "{reading}{remark.text}{line_end.text}"
    if at < 3 and not line_end.text.has('\n') and joined_line is none {
      joined_line = input.count("\n") + 1
    }
  }

  with_tool(() => {
    expect run_command("", input)
      == if joined_line is some(line) {
        refusal(1, "line {line}: {inner_cr}")
      } else {
        run_command("", plain)
      }
  })
}
