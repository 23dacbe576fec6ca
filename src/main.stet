// The command line. This is the only module that reads or prints.
import cli
import io
import ./gaps { PerHour }
import ./narration
import ./network { Faults, Percent, Span }
import ./script
import ./setting_syntax
import ./simulation { DeviceCount, GroupCount, Plan, RunLength }

// Rule 7: nothing draws on the real time or on real randomness, not even for a seed.
claim never uses Clock
claim never uses Random

// Simulates a server and sleepy devices that reconcile their settings.
type Command =
  | run(RunOptions)          // make a random run with faults, and then let the network settle
  | play(script: cli.File?)  // follow a script from a file, or from standard input

data RunOptions {
  seed: Int = 1,              // the same seed and options give the same run
  devices: DeviceCount = 3,   // how many devices there are
  groups: GroupCount = 0,     // how many groups the devices are dealt among
  duration: RunLength = 24h,  // simulated time until the network settles
  loss: Percent = 20,         // percent of messages that are lost
  repeat: Percent = 20,       // percent of the rest that arrive two to four times
  delay: Percent = 20,        // percent of copies that are held up
  max_delay: Span = 30m,      // the longest that one is held up
  changes: PerHour = 6,       // operator's changes an hour, for each device and each group
  moves: PerHour = 1,         // moves an hour for each device, if there are groups
  crashes: PerHour = 1,       // crashes an hour, for each device and the server
  resets: PerHour = 1,        // factory resets an hour, for each device
  trace: Bool,                // print every event
}

Command is cli.Cli
RunOptions is cli.Cli

fn RunOptions.plan(self) -> Plan {
  Plan {
    seed: @seed,
    devices: @devices,
    groups: @groups,
    duration: @duration,
    faults: Faults { loss: @loss, repeat: @repeat, delay: @delay, max_delay: @max_delay },
    changes: @changes,
    moves: @moves,
    crashes: @crashes,
    resets: @resets,
  }
}

// Returns the exit code and the last line of a run.
fn verdict(catch_up_time: Duration?) -> (u8, Text) {
  time = catch_up_time else return (1, "FAILED: a device didn't catch up and stay in sync.")
  (0, "Every device was in sync {time} after the network settled, and stayed so.")
}

fn run(options: RunOptions) -> u8 {
  var exit_code: u8 = 0
  io.with_stdout(print => {
    ending = simulation.run(options.plan(), options.trace, text => print(text))
    (code, last_line) = verdict(ending.catch_up_time)
    exit_code = code
    if options.trace { print("\n") }
    summary = ending.tally.summary(has_groups: options.groups > 0)
    print("{summary}\n{narration.status(ending.world)}\n{last_line}\n")
  }) catch e {
    return io.report(2, "reconcile: {e}")
  }

  exit_code
}

fn play(file: cli.File?) -> u8 {
  var player = script.Player.new(), line_number = 0
  {
    io.reader_or_stdin(file?.path()).each_line(line => {
      line_number += 1
      io.write_stdout(player.play(line))
    })
  } catch e {
    return match e {
      script.Problem(problem) => io.report(2, "reconcile: line {line_number}: {problem.message}")
      setting_syntax.Flaw(flaw) => io.report(2, "reconcile: line {line_number}: {flaw.message}")
      io.Error(reason) => io.report(2, "reconcile: {reason}")
    }
  }

  0
}

fn main() -> u8 {
  command = cli.read<Command>("reconcile") catch e { return cli.report(e) }
  match command {
    :run(options) => run(options)
    :play(file) => play(file)
  }
}
