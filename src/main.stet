// The command line. This is the only module that reads or prints.
import cli
import io
import ./script

// Simulates a server and sleepy devices that reconcile their settings.
type Command =
  | play(script: cli.File?)  // follow a script from a file, or from standard input

Command is cli.Cli

fn play(file: cli.File?) -> u8 {
  var player = script.Player.new(), line_number = 0
  {
    io.reader_or_stdin(file?.path()).each_line(line => {
      line_number += 1
      io.write_stdout(player.play(line))
    })
  } catch e {
    return match e {
      script.Problem(problem) => io.report(2, "reconcile: line {line_number}: {problem.message}")
      io.Error(reason) => io.report(2, "reconcile: {reason}")
    }
  }

  0
}

fn main() -> u8 {
  command = cli.read<Command>("reconcile") catch e { return cli.report(e) }
  match command {
    :play(file) => play(file)
  }
}
