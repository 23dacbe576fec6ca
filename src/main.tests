// These tests run the real main on a simulated machine.
import server/scenarios { CommandResult, run_command }

const scenario_files = embed "../scenarios/"

fn with_tool(scene: fn()) { scenarios.run(main, autostart: false, scene) }

test "each sample scenario prints what its .out file says" with scenarios {
  // A script with no .out file fails, and so does an .out file with no script.
  name = each(Set.of(scenario_files.map(((file, _)) => "{file.cut_last('.').0}")).keys())
  with_tool(() => {
    for (file, contents) in scenario_files { scenarios.write_file("./{file}", contents) }
    expected = scenarios.read_file("./{name}.out") else panic("each script has its output")
    expect run_command("play {name}.txt") == CommandResult { stdout: expected }
  })
}

test "a script on standard input can clear a setting, and act on nodes that are off"
    with scenarios {
  input = """
    device a
    set a rate 1
    clear a rate
    crash server
    set a rate 2
    sync a
    restart server
    sleep a
    deliver a #1
    deliver a 2
    crash a
    sync a
    restart a

    """
  expected = """
    a: operator sets rate=1: wants v1 [rate=1]
    a: operator clears rate: wants v2 []
    server: crashes
    a: operator sets rate=2: fails, the server is down
    a: wakes; sends #1 hello(99ec5f36cb75f2b4)
    a: delivery of #1 hello(99ec5f36cb75f2b4): fails, the server is down
    server: restarts
    a: sleeps
    a: delivery of #1 hello(99ec5f36cb75f2b4): server issues an epoch; sends #2 welcome(99ec5f36cb75f2b4, epoch 1)
    a: delivery of #2 welcome(99ec5f36cb75f2b4, epoch 1): fails, the device is asleep
    a: crashes
    a: wakes: fails, the device is down
    a: restarts; sends #3 hello(bf6e1f784956452a)

    """
  with_tool(() => {
    expect run_command("play", input: input) == CommandResult { stdout: expected }
  })
}

test "a line with several settings makes one version, and repeats them as typed" with scenarios {
  input = """
    device a
    set a low 2 rate low high 2
    clear a rate gain low
    crash server
    set a low 1 high 5

    """
  expected = """
    a: operator sets low=2 rate=low high=2: wants v1 [high=2 low=2 rate=low]
    a: operator clears rate gain low: wants v2 [high=2]
    server: crashes
    a: operator sets low=1 high=5: fails, the server is down

    """
  with_tool(() => {
    expect run_command("play", input: input) == CommandResult { stdout: expected }
  })
}

test "a group's change lists its members in the order that they were added" with scenarios {
  input = """
    device a
    device b
    group cold
    set b low 1
    assign b cold
    assign a cold
    set cold low 2
    unassign a
    crash server
    clear cold low

    """
  expected = """
    b: operator sets low=1: wants v1 [low=1]
    b: operator assigns it to cold: still wants v1 [low=1]
    a: operator assigns it to cold: still wants v0 []
    cold: operator sets low=2: has [low=2]
    a: wants v1 [low=2]
    b: still wants v1 [low=1]
    a: operator unassigns it: wants v2 []
    server: crashes
    cold: operator clears low: fails, the server is down

    """
  with_tool(() => {
    expect run_command("play", input: input) == CommandResult { stdout: expected }
  })
}

test "each line of a script acts on the device that it names" with scenarios {
  input = """
    device a
    device b
    device c
    set b rate 1
    sync b
    set c mode eco
    wake c
    deliver b 5
    show
    deliver c 5

    """
  with_tool(() => {
    result = run_command("play", input: input)
    expect result.stdout.lines().last_items(3) == [
      "a       asleep  no       v0       nothing      v0 []",
      "b       awake   yes      v1       epoch 1, v1  v1 [rate=1]",
      "c       awake   no       v1       nothing      v0 []",
    ]
    expect result.stderr == "reconcile: line 10: no such message has been sent for that device\n"
  })
}

test "a mistake in a script stops it, and names the line" with scenarios {
  (line, problem): (Str, script.Problem) = each(
    ("jump a", :unknown_command),
    ("set a rate", :unknown_command),
    ("set a low 1 high", :unknown_command),
    ("clear a", :unknown_command),
    ("set a low 1 high 2 low 1", :named_twice),
    ("clear a low high low", :named_twice),
    ("wake b", :unknown_device),
    ("reset server", :unknown_device),
    ("unassign b", :unknown_device),
    ("assign b cold", :unknown_device),
    ("assign a warm", :unknown_group),
    ("assign a", :unknown_command),
    ("set b rate 1", :unknown_name),
    ("clear server rate", :unknown_name),
    ("set cold low 1 low 2", :named_twice),
    ("assign cold cold", :not_a_device),
    ("unassign cold", :not_a_device),
    ("sync cold", :not_a_device),
    ("deliver cold 1", :not_a_device),
    ("assign a a", :not_a_group),
    ("show a", :not_a_group),
    ("show server", :unknown_group),
    ("device cold", :name_taken),
    ("group a", :name_taken),
    ("group cold", :name_taken),
    ("group server", :name_taken),
    ("device a", :name_taken),
    ("device server", :name_taken),
    ("deliver a 1", :unknown_message),
    ("deliver a first", :unknown_message),
    ("undo", :unknown_command),
    ("undo b", :unknown_device),
    ("undo server", :unknown_device),
  )
  with_tool(() => {
    expect run_command("play", input: "device a\ngroup cold\n\n{line}\nshow\n")
      == CommandResult { exit_code: 2, stderr: "reconcile: line 4: {problem.message}\n" }
  })
}

test "a bad line about a group stops a script, after what the earlier lines printed"
    with scenarios {
  with_tool(() => {
    start = "device a\ngroup cold\n"
    twice = "assign a cold\nshow cold\nset a low 1 high 5\nset cold low 2 high 8 low 3\n"
    expect run_command("play", input: "{start}{twice}") == CommandResult {
      exit_code: 2,
      stdout: """
        a: operator assigns it to cold: still wants v0 []
        cold: has [], confirmed by 0 of 1
        a: awaits v0 [], own []
        a: operator sets low=1 high=5: wants v1 [high=5 low=1]

        """,
      stderr: "reconcile: line 6: a setting is named twice\n",
    }

    expect run_command("play", input: "{start}set cold low 2\nwake cold\n") == CommandResult {
      exit_code: 2,
      stdout: "cold: operator sets low=2: has [low=2]\n",
      stderr: "reconcile: line 4: that's a group, and this needs a device\n",
    }
  })
}

// The script stops at this line, and says why, after printing `stdout`.
fn expect_bad_line(input: Str, stdout: Str, line_number: Int, why: Str) {
  with_tool(() => {
    expect run_command("play", input: input)
      == CommandResult { exit_code: 2, stdout, stderr: "reconcile: line {line_number}: {why}\n" }
  })
}

test "a comment at the end of a change makes a bad line" with scenarios {
  in_name = "a setting's name can't start with `#`; a comment needs a line of its own"
  (line, why): (Str, Str) = each(
    ("clear a low # keep high", in_name),
    ("set a high 8 # limit", in_name),
    ("set a high 8 #limit", in_name),
    ("set a high # limit", "a value can't be `#` alone; a comment needs a line of its own"),
  )
  stdout = """
    a: operator sets high=8 low=2: wants v1 [high=8 low=2]
    a: wakes; sends #1 hello(99ec5f36cb75f2b4)
    a: delivery of #1 hello(99ec5f36cb75f2b4): server issues an epoch; sends #2 welcome(99ec5f36cb75f2b4, epoch 1)
    a: delivery of #2 welcome(99ec5f36cb75f2b4, epoch 1): device joins; sends #3 report(epoch 1, v0)
    a: delivery of #3 report(epoch 1, v0): server records it; sends #4 update(epoch 1, v1)
    a: delivery of #4 update(epoch 1, v1): device applies it; sends #5 report(epoch 1, v1)
    a: delivery of #5 report(epoch 1, v1): server records it

    """
  expect_bad_line("device a\nset a high 8 low 2\nsync a\n{line}\n", stdout, 4, why)
}

test "`=` in a name makes a bad line, but `=`, `#` and quotes can be inside a value"
    with scenarios {
  line = each("set a high=6 low=3", "set a high=6", "set a x=1 2", "clear a slot#=4")
  input = """
    device a
    set a colour #ff0000 key YWJj== size 12" slot# 4
    wake a
    deliver a #1
    show
    {line}

    """
  stdout = """
    a: operator sets colour=#ff0000 key=YWJj== size=12" slot#=4: wants v1 [colour=#ff0000 key=YWJj== size=12" slot#=4]
    a: wakes; sends #1 hello(99ec5f36cb75f2b4)
    a: delivery of #1 hello(99ec5f36cb75f2b4): server issues an epoch; sends #2 welcome(99ec5f36cb75f2b4, epoch 1)
    device  power  in sync  desired  reported  running
    a       awake  no       v1       nothing   v0 []

    """
  why = "a setting's name can't hold `=`; put a space between it and its value"
  expect_bad_line(input, stdout, 6, why)
}

test "a word that starts with a quote makes a bad line" with scenarios {
  line = each(`set a label "big cold room"`, "set a 'my label' big cold", "clear a “label”")
  expect_bad_line(
    "device a\nset a label cold\n{line}\n",
    "a: operator sets label=cold: wants v1 [label=cold]\n",
    3,
    "a setting's name or value can't start with a quote; each is one word",
  )
}

test "a no-break space in a change makes a bad line" with scenarios {
  line = each("set a high\u{a0}6 low\u{a0}3", "set a high\u{a0}6", "set a high 6\u{a0}")
  expect_bad_line(
    "device a\nset a high 8 low 2\n{line}\n",
    "a: operator sets high=8 low=2: wants v1 [high=8 low=2]\n",
    3,
    "a setting's name or value can't hold white space, such as a no-break space",
  )
}

const text_after_cr = "there's text after a CR; a line has to end in LF or CR LF"

test "text after a CR makes a bad line, even in a comment" with scenarios {
  (input, stdout, line_number): (Str, Str, Int) = each(
    ("# a script\rdevice a\rset a high 8\r", "", 1),
    (
      "device a\r\nset a high 8\r\n# lower it\rset a high 6\rshow\r\n",
      "a: operator sets high=8: wants v1 [high=8]\n",
      3,
    ),
  )
  expect_bad_line(input, stdout, line_number, text_after_cr)
}

test "however its lines end, a script does all that it says, or stops where two run together"
    with scenarios {
  kinds: List<Str> = ["", "# note", "set a high 8", "clear a low"]
  endings: List<Str> = ["\n", "\r\n", "\r", "\r\r\n", "\r \n"]
  (first, first_end) = (each(kinds), each(endings))
  (second, second_end) = (each(kinds), each("\n", "\r\n", "\r", ""))
  with_tool(() => {
    expected = if first_end == "\r" and second != "" {
      CommandResult { exit_code: 2, stderr: "reconcile: line 2: {text_after_cr}\n" }
    } else {
      CommandResult { stdout: run_command("play", input: "device a\n{first}\n{second}\n").stdout }
    }

    expect run_command("play", input: "device a\n{first}{first_end}{second}{second_end}")
      == expected
  })
}

test "a server that's down can't crash, and the script goes on to its first bad line"
    with scenarios {
  input = """
    device a
    group g
    assign a g
    crash server
    crash server
    restart server
    set g low 2
    crash server
    set g high 8 # limit

    """
  stdout = """
    a: operator assigns it to g: still wants v0 []
    server: crashes
    server: crashes: fails, the server is down
    server: restarts
    g: operator sets low=2: has [low=2]
    a: wants v1 [low=2]
    server: crashes

    """
  why = "a setting's name can't start with `#`; a comment needs a line of its own"
  expect_bad_line(input, stdout, 9, why)
}

test "an undo can't name a group or a setting" with scenarios {
  with_tool(() => {
    expect run_command("play", input: "device a\ngroup cold\nset cold low 2\nundo cold\n")
      == CommandResult {
        exit_code: 2,
        stdout: "cold: operator sets low=2: has [low=2]\n",
        stderr: "reconcile: line 4: that's a group, and this needs a device\n",
      }

    expect run_command("play", input: "device a\nset a rate 5\nundo a rate\n") == CommandResult {
      exit_code: 2,
      stdout: "a: operator sets rate=5: wants v1 [rate=5]\n",
      stderr: "reconcile: line 3: unknown command, or the wrong number of words\n",
    }
  })
}

test "a script that's missing or isn't text is refused" with scenarios {
  with_tool(() => {
    expect run_command("play x")
      == CommandResult { exit_code: 2, stderr: "reconcile: \"x\": no such file or folder\n" }
    scenarios.write_file("x", [u8(0xff)])
    expect run_command("play x")
      == CommandResult { exit_code: 2, stderr: "reconcile: line 1: the line isn't UTF-8\n" }
  })
}

test "a script's control characters never reach the terminal" with scenarios {
  with_tool(() => {
    expect run_command("play", input: "device a\u{1b}[2K\nset a\u{1b}[2K x\u{7} \u{202e}1\n").stdout
      == "a\u{fffd}[2K: operator sets x\u{fffd}=\u{fffd}1: wants v1 [x\u{fffd}=\u{fffd}1]\n"
  })
}

test "nor do control characters in any line about a group" with scenarios {
  input = "device a~\ngroup g~\nassign a~ g~\nset g~ x~ 1~\nshow g~\ncrash server\nclear g~ x~\n"
  with_tool(() => {
    plain = run_command("play", input: input).stdout
    expect plain.lines().size == 7
    expect run_command("play", input: input.replace("~", "\u{1b}")).stdout
      == plain.replace("~", "\u{fffd}")
  })
}

test "a run with no trouble only has its devices join" with scenarios {
  with_tool(() => {
    result = run_command("run --devices 2 --duration 0s")
    expect result.exit_code == 0 and result.stderr == ""

    // Each sends a hello, is welcomed and reports, and then checks in four more times.
    expect result.stdout.lines()[0].words().list() == ["messages", "sent", "14"]
    expect result.stdout.count("yes") == 2
    expect result.stdout.ends_with("after the network settled, and stayed so.\n")
  })
}

test "the printed time to sync is when the trace shows the server's last news" with scenarios {
  with_tool(() => {
    lines = run_command("run --duration 1m --loss 100 --changes 600 --trace").stdout.lines()
    news = lines.last_where(line => line.ends_with("server records it")) else ""
    expect news.starts_with("00:01:0")
    time = Duration.from_ms(news[7..12].replace(".", "").to_int() else 0)
    expect lines.last()
      == "Every device was in sync {time} after the network settled, and stayed so."
  })
}

test "each option reaches the run, and --trace only adds lines" with scenarios {
  faults = Faults { loss: 10, repeat: 30, delay: 50, max_delay: 7m }
  plan = Plan { seed: 9, devices: 2, duration: 1h, faults, changes: 20, crashes: 4, resets: 8 }
  summary = simulation.run(plan, false, _ => {}).tally.summary()
  command = "run --seed 9 --devices 2 --duration 1h --loss 10 --repeat 30 --delay 50"
    + " --max-delay 7m --changes 20 --crashes 4 --resets 8"
  with_tool(() => {
    plain = run_command(command).stdout
    traced = run_command("{command} --trace").stdout
    expect plain.starts_with(summary)
    expect traced.ends_with("\n\n{plain}") and traced.contains("01:00:00.000 network: settles\n")
  })
}

test "--groups and --moves reach the run, and add their rows" with scenarios {
  plan = Plan { ..RunOptions { trace: false }.plan(), duration: 1h, groups: 2, moves: 9 }
  summary = simulation.run(plan, false, _ => {}).tally.summary(has_groups: true)
  with_tool(() => {
    expect run_command("run --duration 1h --groups 2 --moves 9").stdout.starts_with(summary)
  })
}

test "without groups, a seed prints the run that it did before there were any" with scenarios {
  expected = """
    messages sent                              543
      lost                                     100
      extra copies                             149
      copies delayed                           113
      copies that found a node down              0
    changes accepted                            40
    changes refused while the server was down    0
    server crashes                               2
    device crashes                               6
    factory resets                               8
    updates applied                             38
    messages for a past self, ignored            9
    stale reports, ignored                      59

    device   power  in sync  desired  reported      running
    sensor1  awake  yes      v11      epoch 9, v11  v11 [gain=17]
    sensor2  awake  yes      v15      epoch 9, v15  v15 [gain=40 rate=29 threshold=87]
    sensor3  awake  yes      v14      epoch 6, v14  v14 [rate=37]

    Every device was in sync 800ms after the network settled, and stayed so.

    """
  with_tool(() => {
    expect run_command("run --seed 3 --duration 2h --groups 0 --moves 50")
      == CommandResult { stdout: expected }
  })
}

test "a run with no options has three devices and a day of every kind of trouble" {
  faults = Faults { loss: 20, repeat: 20, delay: 20, max_delay: 30m }
  plan = RunOptions { trace: false }.plan()
  expect plan
    == Plan { seed: 1, devices: 3, duration: 24h, faults, changes: 6, crashes: 1, resets: 1 }
  expect plan.groups == 0 and plan.moves == 1
}

test "an option that's out of range is refused" with scenarios {
  option = each(
    "--loss 101",
    "--devices 0",
    "--duration -1s",
    "--resets 3600001",
    "--changes -1",
    "--groups -1",
    "--moves 3600001",
  )
  with_tool(() => {
    result = run_command("run {option}")
    expect result.exit_code == 2 and result.stdout == ""
    expect result.stderr.starts_with("reconcile: {option.cut(' ').0} ")
  })
}

test "a duration is refused if it leaves the clock no room to catch up" with scenarios {
  expect RunLength.of(320_000_000h) is not none
  with_tool(() => {
    expect run_command("run --duration 320000000h1us") == CommandResult {
      exit_code: 2,
      stderr: "reconcile: --duration: has to be from 0s to 320000000h (see --help)\n",
    }
  })
}

expect verdict(none) == (1, "FAILED: a device didn't catch up and stay in sync.")
