// Takes the command's output apart, so that tests can read each part by its name. This is the only
// place that knows the order of the lines and the columns.
import server/scenarios { run_command }

pub data Output {
  text: Text,
  events: List<Text>,  // what --verbose printed before the tables
  bottles: List<BottleRow>,
  storm_list: List<Text>,  // every line of it, with single spaces
  storms: List<StormRow>,
  ending: Text,
  flow: Text,
  battery: Text,
}

pub data BottleRow {
  line: Text,
  every_m3: Text,  // a number, or "flush"
  good: Int,
  interrupted: Int,
  missed: Int,
  estimated_ml: Int,
  actual_ml: Int,
}

pub data StormRow {
  began: Int,
  ended: Int?,
  flow_m3: Int,
  counted_until: Int? = none,  // from the line under the row, if there is one
}

const bottle_heading = "Bottle First Last Every m3 Good Interrupted Missed Estimated mL Actual mL"

// Runs the command, which has to succeed, and to print just the parts that its options call for.
pub fn run_sampler(options: Str, input: Str = "") -> Output {
  result = run_command(options, input)
  expect result.exit_code == 0 and result.stderr == ""

  output = read_output(result.stdout)
  expect output.events.is_empty() or options.words().any(word => word is "-v" | "--verbose")
  expect output.storm_list.is_empty() == not options.contains("--start")
  output
}

// What a run prints, without the rows of the bottles that it left unused.
pub fn printed(options: Str, input: Str = "") -> Text {
  output = run_sampler(options, input)
  unused = output.bottles.filter(bottle => bottle.is_unused())
  output.text.lines()
    .filter(line => not unused.any(bottle => bottle.line == line))
    .map(line => "{line}\n")
    .join("")
}

// The row of the bottle with that number, counting from 1 as the table does.
pub fn Output.bottle(self, bottle_number: Int) -> BottleRow { @bottles[bottle_number - 1] }

// The minute at which the sampler stopped, or none if it lasted the whole record.
pub fn Output.stopped(self) -> Int? { minute_in(@ending) }

// The whole row, with single spaces.
pub fn BottleRow.text(self) -> Text { single_spaced(@line) }

pub fn BottleRow.is_flush(self) -> Bool { @every_m3 == "flush" }

pub fn BottleRow.interval_m3(self) -> Int { number(@every_m3) }

pub fn BottleRow.doses(self) -> Int { @good + @interrupted }

fn BottleRow.is_unused(self) -> Bool { @text().ends_with("- - {@every_m3} 0 0 0 0 0") }

// Blank lines separate the bottles, any list of storms, and the three closing lines.
fn read_output(text: Str) -> Output {
  sections = text.split_text("\n\n").list()
  (top, storm_section, closing) = match sections {
    [only, last] => (only, "", last)
    [first, middle, last] => (first, middle, last)
    else => panic("the output has two or three sections")
  }

  [ending, flow, battery] = closing.lines() else panic("the output closes with three lines")
  lines = top.lines()
  heading_at = lines.find_where(line => single_spaced(line) == bottle_heading)
    else panic("the bottles have a heading")

  var bottles = List<BottleRow>()
  for slot, line in lines[heading_at + 1..] { bottles.push(read_bottle(line, slot)) }
  expect bottles.size == 24

  Output {
    text,
    events: lines[..heading_at].map(line => "{line}"),
    bottles,
    storm_list: storm_section.lines().map(line => single_spaced(line)),
    storms: read_storms(storm_section),
    ending,
    flow,
    battery,
  }
}

fn read_bottle(line: Str, slot: Int) -> BottleRow {
  [bottle, _first, _last, every_m3, good, interrupted, missed, estimated_ml, actual_ml] =
    line.words().list() else panic("a bottle's row has nine columns")
  expect number(bottle) == slot + 1

  BottleRow {
    line,
    every_m3,
    good: number(good),
    interrupted: number(interrupted),
    missed: number(missed),
    estimated_ml: number(estimated_ml),
    actual_ml: number(actual_ml),
  }
}

fn read_storms(section: Str) -> List<StormRow> {
  var storms = List<StormRow>()
  for line in section.lines() {
    if line.words().list() is [storm, began, ended, _bottles, flow_m3, _covered_m3] {
      expect number(storm) == storms.size + 1
      storms.push(StormRow {
        began: minute_in(began) else panic("a storm has a beginning"),
        ended: minute_in(ended),
        flow_m3: number(flow_m3),
      })
    } else if not storms.is_empty() {
      storms[storms.size - 1].counted_until = minute_in(line)
    }
  }

  storms
}

fn single_spaced(line: Str) -> Text { line.words().list().join(" ") }

fn number(word: Str) -> Int {
  value = word.to_int() else panic("the report has a number here")
  expect "{value}" == word
  value
}

// The minute of the first time in a text, such as "The bottles ran out at 5:40."
fn minute_in(text: Str) -> Int? {
  (before, some(after)) = text.cut(':') else return none
  60 * number(try before.words().last()) + (try after[..2].to_int())
}
