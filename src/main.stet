// sampler [OPTIONS] [RECORD]
//
// Plays a flow record past a simulated sampler, and prints what ends up in its bottles.
import cli
import io
import ./firmware/gauge { DoseMl }
import ./firmware/pacing { IntervalM3 }
import ./firmware/rack { BottleMl }
import ./firmware/rig { HoseMeters, Rig }
import ./firmware/sampler { Settings }
import ./firmware/watch { HoldMinutes, Trigger }
import ./report
import ./simulation/machine { BatteryMah, Leaves, liters_per_second }
import ./simulation/record
import ./simulation/station { Height, Site, Station }

// Nothing can get around the claims on `wake` by driving the hardware itself.
claim never uses Rig except [sampler.Sampler.wake, Rig.read_flow_meter]

// **The sampler works with the user's own bottle, dose, flush, hose, interval and storm levels,**
// at every wake.
claim before sampler.Sampler.wake(woken) {
  any cli.read<Options>(_, _, _, _, _) returned options { is_set_up_for(woken, options) }
}

// All output goes through `print`, which notices when it's lost. cli can print the help, so it's
// never asked to.
claim never uses Stdout except [print, cli.read, cli.report]
claim before cli.read<Options>(prints_help: prints) { not prints }
claim before cli.report(error) { error.reason is not :help }

// Without a limit, one endless line could take any amount of memory.
const max_line_bytes = 65_536

type Level = F64 where 0.001 <= it <= 100_000.0  // in m³/s

const default_hold_minutes = 60

// Runs a simulated stream sampler through a flow record, and lists what's in each bottle.
// Each line of the record is MINUTE,FLOW, with the flow in cubic meters a second.
data Options {
  record: cli.FileOrDash?,      // the flow record, or else standard input
  interval: IntervalM3 = 1000,  // flow between samples, until bottles run short
  start: Level?,                // sample only in storms, which begin at this flow
  stop: Level?,                 // a storm ends below this flow, or else below --start
  hold: HoldMinutes?,           // how long the flow has to stay that low, or else 60
  dose: DoseMl = 200,           // size of a dose
  flush: DoseMl?,               // size of each storm's first flush, or else --dose
  bottle: BottleMl = 1000,      // capacity of each of the 24 bottles
  hose: HoseMeters = 8,         // length of the hose
  height: Height = 5.0,         // the sampler's height above the creek at no flow
  battery: BatteryMah = 7000,   // the battery's charge
  leaves: Leaves = 10,          // leaves caught in 100 liters of pumping
  seed: Int = 1,                // chooses when the leaves come
  verbose: Bool,                // print each sample and storm as it happens
}
  where dose <= rack.fill_line_ml(bottle), "--dose is more than nine tenths of --bottle",
    height <= F64(hose), "--hose is too short to reach down --height",
    stop is none or start is not none, "--stop needs --start",
    hold is none or start is not none, "--hold needs --start",
    flush is none or start is not none, "--flush needs --start",
    not (flush is some(ml) and ml > rack.fill_line_ml(bottle)),
    "--flush is more than nine tenths of --bottle",
    not (start is some(high) and stop is some(low) and low > high), "--stop is more than --start"

Options is cli.Cli {
  record as "RECORD",
  interval as "--interval M3",
  start as "--start FLOW",
  stop as "--stop FLOW",
  hold as "--hold MINUTES",
  dose as "--dose ML",
  flush as "--flush ML",
  bottle as "--bottle ML",
  hose as "--hose METERS",
  height as "--height METERS",
  battery as "--battery MAH",
  verbose as "-v --verbose"
}

type Failure =
  | bad_line(number: Int, record.Problem)
  | no_readings
  | unreadable(io.Error)
  | output_lost(io.Error)

spec fn is_set_up_for(firmware: sampler.Sampler, options: Options) -> Bool {
  firmware.rack.capacity_ml == options.bottle
    and firmware.rack.dose_ml == options.dose
    and firmware.rack.flush_ml == (options.flush else options.dose)
    and firmware.hose == options.hose
    and firmware.pacer.first_interval_m3 == options.interval
    and if options.start is some(start) {
      firmware.watch is some(watching)
        and watching.trigger.start == liters_per_second(start)
        and watching.trigger.stop == liters_per_second(options.stop else start)
        and watching.trigger.hold == (options.hold else 60)
    } else {
      firmware.watch is none
    }
}

fn trigger(options: Options) -> Trigger? {
  start = try options.start
  Trigger {
    start: liters_per_second(start),
    stop: liters_per_second(options.stop else start),
    hold: options.hold else default_hold_minutes,
  }
}

fn set_up(options: Options) -> Station {
  Station(
    Settings {
      hose: options.hose,
      capacity_ml: options.bottle,
      dose_ml: options.dose,
      flush_ml: options.flush else options.dose,
      interval_m3: options.interval,
      trigger: trigger(options),
    },
    Site {
      height: options.height,
      leaves: options.leaves,
      seed: options.seed,
      battery_mah: options.battery,
    },
  )
}

fn print(text: Str) {
  io.write_stdout(text) catch e { fail Failure.output_lost(e) }
}

fn run(options: Options) {
  var station = set_up(options), line_number = 0
  io.reader_or_stdin(options.record?.path()).each_line(max_line_bytes, line => {
    line_number += 1
    reading = record.parse_line(line) else return
    station.play(reading, event => if options.verbose { print(report.event_line(event)) })
  }) catch e {
    fail match e {
      record.Problem(problem) => Failure.bad_line(line_number, problem)
      io.Error(error) => Failure.unreadable(error)
      Failure(failure) => failure
    }
  }

  if station.latest is none { fail Failure.no_readings }
  station.finish()
  print(report.summary(station))
}

fn report_failure(failure: Failure) -> u8 {
  match failure {
    :bad_line(number, problem) => io.report(1, "sampler: line {number}: {problem.message}")
    :no_readings => io.report(1, "sampler: the record has no readings")
    :unreadable(error) => io.report(2, "sampler: {error}")
    :output_lost(error) => io.report(3, "sampler: the output is incomplete: {error}")
  }
}

fn print_help(request: cli.Error) -> u8 {
  help = request.help.map(line => "{line.unquoted()}\n").join("")
  print(help) catch failure { return report_failure(failure) }
  0
}

fn main() -> u8 {
  options = cli.read<Options>("sampler", prints_help: false) catch e {
    return if e.reason is :help { print_help(e) } else { cli.report(e) }
  }

  run(options) catch failure { return report_failure(failure) }
  0
}
