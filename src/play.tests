// What `play` prints for a good script. bad_lines.tests has the scripts that it refuses.
import server/scenarios { CommandResult, run_command }
import ./main { with_tool }

const scenario_files = embed "../scenarios/"

test "each sample scenario prints what its .out file says" with scenarios {
  // A script with no .out file fails, and so does an .out file with no script.
  name = each(Set.of(scenario_files.map(((file, _)) => "{file.cut_last('.').0}")).keys())
  with_tool(() => {
    for (file, contents) in scenario_files { scenarios.write_file("./{file}", contents) }
    expected = scenarios.read_file("./{name}.out") else panic("each script has its output")
    expect run_command("play {name}.txt") == CommandResult { stdout: expected }
  })
}

test "a script on standard input can clear a setting, and act on nodes that are off"
    with scenarios {
  input = """
    device a
    set a rate 1
    clear a rate
    crash server
    set a rate 2
    sync a
    restart server
    sleep a
    deliver a #1
    deliver a 2
    crash a
    sync a
    restart a

    """
  expected = """
    a: operator sets rate=1: wants v1 [rate=1]
    a: operator clears rate: wants v2 []
    server: crashes
    a: operator sets rate=2: fails, the server is down
    a: wakes; sends #1 hello(99ec5f36cb75f2b4)
    a: delivery of #1 hello(99ec5f36cb75f2b4): fails, the server is down
    server: restarts
    a: sleeps
    a: delivery of #1 hello(99ec5f36cb75f2b4): server issues an epoch; sends #2 welcome(99ec5f36cb75f2b4, epoch 1)
    a: delivery of #2 welcome(99ec5f36cb75f2b4, epoch 1): fails, the device is asleep
    a: crashes
    a: wakes: fails, the device is down
    a: restarts; sends #3 hello(bf6e1f784956452a)

    """
  with_tool(() => {
    expect run_command("play", input: input) == CommandResult { stdout: expected }
  })
}

test "a line with several settings makes one version, and repeats them as typed" with scenarios {
  input = """
    device a
    set a low 2 rate low high 2
    clear a rate gain low
    crash server
    set a low 1 high 5

    """
  expected = """
    a: operator sets low=2 rate=low high=2: wants v1 [high=2 low=2 rate=low]
    a: operator clears rate gain low: wants v2 [high=2]
    server: crashes
    a: operator sets low=1 high=5: fails, the server is down

    """
  with_tool(() => {
    expect run_command("play", input: input) == CommandResult { stdout: expected }
  })
}

test "a group's change lists its members in the order that they were added" with scenarios {
  input = """
    device a
    device b
    group cold
    set b low 1
    assign b cold
    assign a cold
    set cold low 2
    unassign a
    crash server
    clear cold low

    """
  expected = """
    b: operator sets low=1: wants v1 [low=1]
    b: operator assigns it to cold: still wants v1 [low=1]
    a: operator assigns it to cold: still wants v0 []
    cold: operator sets low=2: has [low=2]
    a: wants v1 [low=2]
    b: still wants v1 [low=1]
    a: operator unassigns it: wants v2 []
    server: crashes
    cold: operator clears low: fails, the server is down

    """
  with_tool(() => {
    expect run_command("play", input: input) == CommandResult { stdout: expected }
  })
}

test "each line of a script acts on the device that it names" with scenarios {
  input = """
    device a
    device b
    device c
    set b rate 1
    sync b
    set c mode eco
    wake c
    deliver b 5
    show
    deliver c 5

    """
  with_tool(() => {
    result = run_command("play", input: input)
    expect result.stdout.lines().last_items(3) == [
      "a       asleep  no       v0       nothing      v0 []",
      "b       awake   yes      v1       epoch 1, v1  v1 [rate=1]",
      "c       awake   no       v1       nothing      v0 []",
    ]
    expect result.stderr == "reconcile: line 10: no such message has been sent for that device\n"
  })
}

test "a script's control characters never reach the terminal" with scenarios {
  with_tool(() => {
    expect run_command("play", input: "device a\u{1b}[2K\nset a\u{1b}[2K x\u{7} \u{202e}1\n").stdout
      == "a\u{fffd}[2K: operator sets x\u{fffd}=\u{fffd}1: wants v1 [x\u{fffd}=\u{fffd}1]\n"
  })
}

test "nor do control characters in any line about a group" with scenarios {
  input = "device a~\ngroup g~\nassign a~ g~\nset g~ x~ 1~\nshow g~\ncrash server\nclear g~ x~\n"
  with_tool(() => {
    plain = run_command("play", input: input).stdout
    expect plain.lines().size == 7
    expect run_command("play", input: input.replace("~", "\u{1b}")).stdout
      == plain.replace("~", "\u{fffd}")
  })
}
