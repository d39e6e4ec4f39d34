// Reads the lines of a flow record, such as "90,2.5": 90 minutes in, the flow was 2.5 m³/s.
must not panic

// A century, and half the Amazon. Together they keep the total within the flow meter's range.
pub type Minute = Int where 0 <= it <= 52_596_000
pub type Flow = F64 where 0.0 <= it <= 100_000.0

pub data Reading { minute: Minute, flow: Flow }

pub table Problem | message: LogLine {
  inner_cr        | "there's a CR inside the line, and lines must end with LF or CR LF"
  no_comma        | "expected a minute and a flow, as in 90,2.5"
  bad_minute      | "the minute has to be a whole number from 0 to 52596000"
  bad_flow        | "the flow has to be a number from 0 to 100000"
  out_of_order    | "the minute has to be later than the one before"
}

spec fn has_text(bytes: [u8]) -> Bool {
  any byte in bytes { not byte.is_space() }
}

// Returns none for a blank line, a comment or the heading.
pub fn parse_line(line: [u8]) -> Reading? {
  claim never allocates

  // **No reading can hide behind a CR,** even in a comment. One at either end is just white space.
  claim (fails :inner_cr) == any at in 0..line.size {
    line[at] == '\r' and has_text(line[..at]) and has_text(line[at + 1..])
  }

  // A line is skipped only if any digits in it are commented out.
  claim if succeeds and result is none {
    every at in 0..line.size {
      if line[at].is_digit() { line[..at].has('#') }
    }
  }

  if line.trim().has('\r') { fail Problem.inner_cr }
  content = line.cut('#').0.trim()
  if content.is_empty() { return none }
  (left, some(right)) = content.cut(',') else fail Problem.no_comma
  minute_text = left.trim()
  flow_text = right.trim()
  if minute_text.equals_no_case_ascii("minute") and flow_text.equals_no_case_ascii("flow") {
    return none
  }

  minute = minute_text.parse_digits(10) else fail Problem.bad_minute
  flow = flow_text.to_float() else fail Problem.bad_flow
  Reading {
    minute: Minute.of(minute) else fail Problem.bad_minute,
    flow: Flow.of(flow) else fail Problem.bad_flow,
  }
}
