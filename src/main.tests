// How options become a run's plan, and how its ending becomes an exit code.
import server/scenarios { CommandResult, run_command }

// Lets the scene run the real main, on a simulated machine.
pub fn with_tool(scene: fn()) { scenarios.run(main, autostart: false, scene) }

test "a run with no options has three devices and a day of every kind of trouble" {
  faults = Faults { loss: 20, repeat: 20, delay: 20, max_delay: 30m }
  plan = RunOptions { trace: false }.plan()
  expect plan
    == Plan { seed: 1, devices: 3, duration: 24h, faults, changes: 6, crashes: 1, resets: 1 }
  expect plan.groups == 0 and plan.moves == 1
}

test "each option reaches the run, and --trace only adds lines" with scenarios {
  faults = Faults { loss: 10, repeat: 30, delay: 50, max_delay: 7m }
  plan = Plan { seed: 9, devices: 2, duration: 1h, faults, changes: 20, crashes: 4, resets: 8 }
  summary = simulation.run(plan, false, _ => {}).tally.summary()
  command = "run --seed 9 --devices 2 --duration 1h --loss 10 --repeat 30 --delay 50"
    + " --max-delay 7m --changes 20 --crashes 4 --resets 8"
  with_tool(() => {
    plain = run_command(command).stdout
    traced = run_command("{command} --trace").stdout
    expect plain.starts_with(summary)
    expect traced.ends_with("\n\n{plain}") and traced.contains("01:00:00.000 network: settles\n")
  })
}

test "--groups and --moves reach the run, and add their rows" with scenarios {
  plan = Plan { ..RunOptions { trace: false }.plan(), duration: 1h, groups: 2, moves: 9 }
  summary = simulation.run(plan, false, _ => {}).tally.summary(has_groups: true)
  with_tool(() => {
    expect run_command("run --duration 1h --groups 2 --moves 9").stdout.starts_with(summary)
  })
}

test "an option that's out of range is refused" with scenarios {
  option = each(
    "--loss 101",
    "--devices 0",
    "--duration -1s",
    "--resets 3600001",
    "--changes -1",
    "--groups -1",
    "--moves 3600001",
  )
  with_tool(() => {
    result = run_command("run {option}")
    expect result.exit_code == 2 and result.stdout == ""
    expect result.stderr.starts_with("reconcile: {option.cut(' ').0} ")
  })
}

test "a duration is refused if it leaves the clock no room to catch up" with scenarios {
  expect RunLength.of(320_000_000h) is not none
  with_tool(() => {
    expect run_command("run --duration 320000000h1us") == CommandResult {
      exit_code: 2,
      stderr: "reconcile: --duration: has to be from 0s to 320000000h (see --help)\n",
    }
  })
}

expect verdict(none) == (1, "FAILED: a device didn't catch up and stay in sync.")
