// The scripts that `play` refuses, and what it says of them.
import server/scenarios { CommandResult, run_command }
import ./main { with_tool }
import ./script

const comment_as_name = "a setting's name can't start with `#`; a comment needs a line of its own"
const text_after_cr = "there's text after a CR; a line has to end in LF or CR LF"

// The script stops at this line, and says why, after printing `stdout`.
fn expect_bad_line(input: Str, stdout: Str, line_number: Int, why: Str) {
  with_tool(() => {
    expect run_command("play", input: input)
      == CommandResult { exit_code: 2, stdout, stderr: "reconcile: line {line_number}: {why}\n" }
  })
}

test "a script that's missing or isn't text is refused" with scenarios {
  with_tool(() => {
    expect run_command("play x")
      == CommandResult { exit_code: 2, stderr: "reconcile: \"x\": no such file or folder\n" }
    expect run_command("play missing.txt") == CommandResult {
      exit_code: 2,
      stderr: "reconcile: \"missing.txt\": no such file or folder\n",
    }

    scenarios.write_file("x", [u8(0xff)])
    expect run_command("play x")
      == CommandResult { exit_code: 2, stderr: "reconcile: line 1: the line isn't UTF-8\n" }
  })
}

test "a mistake in a script stops it, and names the line" with scenarios {
  (line, problem): (Str, script.Problem) = each(
    ("jump a", :unknown_command),
    ("set a rate", :unknown_command),
    ("set a low 1 high", :unknown_command),
    ("clear a", :unknown_command),
    ("set a low 1 high 2 low 1", :named_twice),
    ("clear a low high low", :named_twice),
    ("wake b", :unknown_device),
    ("reset server", :unknown_device),
    ("unassign b", :unknown_device),
    ("assign b cold", :unknown_device),
    ("assign a warm", :unknown_group),
    ("assign b warm", :unknown_group),
    ("assign a", :unknown_command),
    ("set b rate 1", :unknown_name),
    ("clear server rate", :unknown_name),
    ("set cold low 1 low 2", :named_twice),
    ("assign cold cold", :not_a_device),
    ("unassign cold", :not_a_device),
    ("sync cold", :not_a_device),
    ("deliver cold 1", :not_a_device),
    ("assign a a", :not_a_group),
    ("show a", :not_a_group),
    ("show server", :unknown_group),
    ("device cold", :name_taken),
    ("group a", :name_taken),
    ("group cold", :name_taken),
    ("group server", :name_taken),
    ("device a", :name_taken),
    ("device server", :name_taken),
    ("deliver a 1", :unknown_message),
    ("deliver a first", :unknown_message),
    ("undo", :unknown_command),
    ("undo b", :unknown_device),
    ("undo server", :unknown_device),
  )
  expect_bad_line("device a\ngroup cold\n\n{line}\nshow\n", "", 4, "{problem.message}")
}

test "a bad line about a group stops a script, after what the earlier lines printed"
    with scenarios {
  start = "device a\ngroup cold\n"
  expect_bad_line(
    "{start}assign a cold\nshow cold\nset a low 1 high 5\nset cold low 2 high 8 low 3\n",
    """
      a: operator assigns it to cold: still wants v0 []
      cold: has [], confirmed by 0 of 1
      a: awaits v0 [], own []
      a: operator sets low=1 high=5: wants v1 [high=5 low=1]

      """,
    6,
    "a setting is named twice",
  )
  expect_bad_line(
    "{start}set cold low 2\nwake cold\n",
    "cold: operator sets low=2: has [low=2]\n",
    4,
    "that's a group, and this needs a device",
  )
}

test "an undo can't name a group or a setting" with scenarios {
  expect_bad_line(
    "device a\ngroup cold\nset cold low 2\nundo cold\n",
    "cold: operator sets low=2: has [low=2]\n",
    4,
    "that's a group, and this needs a device",
  )
  expect_bad_line(
    "device a\nset a rate 5\nundo a rate\n",
    "a: operator sets rate=5: wants v1 [rate=5]\n",
    3,
    "unknown command, or the wrong number of words",
  )
}

test "a server that's down can't crash, and the script goes on to its first bad line"
    with scenarios {
  input = """
    device a
    group g
    assign a g
    crash server
    crash server
    restart server
    set g low 2
    crash server
    set g high 8 # limit

    """
  stdout = """
    a: operator assigns it to g: still wants v0 []
    server: crashes
    server: crashes: fails, the server is down
    server: restarts
    g: operator sets low=2: has [low=2]
    a: wants v1 [low=2]
    server: crashes

    """
  expect_bad_line(input, stdout, 9, comment_as_name)
}

test "a message can arrive again and out of order, but not before it's sent" with scenarios {
  input = """
    device a
    set a rate 5
    wake a
    deliver a 1
    deliver a 1
    deliver a 3
    deliver a 2
    deliver a 4
    deliver a 4
    deliver a 6
    deliver a 5
    deliver a 7
    deliver a 4
    deliver a 7
    show
    deliver a 8

    """
  stdout = """
    a: operator sets rate=5: wants v1 [rate=5]
    a: wakes; sends #1 hello(99ec5f36cb75f2b4)
    a: delivery of #1 hello(99ec5f36cb75f2b4): server issues an epoch; sends #2 welcome(99ec5f36cb75f2b4, epoch 1)
    a: delivery of #1 hello(99ec5f36cb75f2b4): server issues an epoch; sends #3 welcome(99ec5f36cb75f2b4, epoch 2)
    a: delivery of #3 welcome(99ec5f36cb75f2b4, epoch 2): device joins; sends #4 report(epoch 2, v0)
    a: delivery of #2 welcome(99ec5f36cb75f2b4, epoch 1): device ignores it as nothing new
    a: delivery of #4 report(epoch 2, v0): server records it; sends #5 update(epoch 2, v1)
    a: delivery of #4 report(epoch 2, v0): server knew that; sends #6 update(epoch 2, v1)
    a: delivery of #6 update(epoch 2, v1): device applies it; sends #7 report(epoch 2, v1)
    a: delivery of #5 update(epoch 2, v1): device ignores it as nothing new
    a: delivery of #7 report(epoch 2, v1): server records it
    a: delivery of #4 report(epoch 2, v0): server ignores it as stale
    a: delivery of #7 report(epoch 2, v1): server knew that
    device  power  in sync  desired  reported     running
    a       awake  yes      v1       epoch 2, v1  v1 [rate=5]

    """
  expect_bad_line(input, stdout, 16, "no such message has been sent for that device")
}

test "control characters and the value `#limit` are good, but a group named `server` isn't"
    with scenarios {
  input = "device a\nset a bell x\u{7} mark \u{202e}1 high #limit\nundo a\ngroup server\n"
  stdout = """
    a: operator sets bell=x\u{fffd} mark=\u{fffd}1 high=#limit: wants v1 [bell=x\u{fffd} high=#limit mark=\u{fffd}1]
    a: operator undoes its last change (set bell=x\u{fffd} mark=\u{fffd}1 high=#limit): wants v0 []

    """
  expect_bad_line(input, stdout, 4, "that name is taken")
}

test "a comment at the end of a change makes a bad line" with scenarios {
  (line, why): (Str, Str) = each(
    ("clear a low # keep high", comment_as_name),
    ("set a high 8 # limit", comment_as_name),
    ("set a high 8 #limit", comment_as_name),
    ("set a high # limit", "a value can't be `#` alone; a comment needs a line of its own"),
  )
  stdout = """
    a: operator sets high=8 low=2: wants v1 [high=8 low=2]
    a: wakes; sends #1 hello(99ec5f36cb75f2b4)
    a: delivery of #1 hello(99ec5f36cb75f2b4): server issues an epoch; sends #2 welcome(99ec5f36cb75f2b4, epoch 1)
    a: delivery of #2 welcome(99ec5f36cb75f2b4, epoch 1): device joins; sends #3 report(epoch 1, v0)
    a: delivery of #3 report(epoch 1, v0): server records it; sends #4 update(epoch 1, v1)
    a: delivery of #4 update(epoch 1, v1): device applies it; sends #5 report(epoch 1, v1)
    a: delivery of #5 report(epoch 1, v1): server records it

    """
  expect_bad_line("device a\nset a high 8 low 2\nsync a\n{line}\n", stdout, 4, why)
}

test "`=` in a name makes a bad line, but `=`, `#` and quotes can be inside a value"
    with scenarios {
  line = each("set a high=6 low=3", "set a high=6", "set a x=1 2", "clear a slot#=4")
  input = """
    device a
    set a colour #ff0000 key YWJj== size 12" slot# 4
    wake a
    deliver a #1
    show
    {line}

    """
  stdout = """
    a: operator sets colour=#ff0000 key=YWJj== size=12" slot#=4: wants v1 [colour=#ff0000 key=YWJj== size=12" slot#=4]
    a: wakes; sends #1 hello(99ec5f36cb75f2b4)
    a: delivery of #1 hello(99ec5f36cb75f2b4): server issues an epoch; sends #2 welcome(99ec5f36cb75f2b4, epoch 1)
    device  power  in sync  desired  reported  running
    a       awake  no       v1       nothing   v0 []

    """
  why = "a setting's name can't hold `=`; put a space between it and its value"
  expect_bad_line(input, stdout, 6, why)
}

test "a word that starts with a quote makes a bad line" with scenarios {
  line = each(`set a label "big cold room"`, "set a 'my label' big cold", "clear a “label”")
  expect_bad_line(
    "device a\nset a label cold\n{line}\n",
    "a: operator sets label=cold: wants v1 [label=cold]\n",
    3,
    "a setting's name or value can't start with a quote; each is one word",
  )
}

test "a no-break space in a change makes a bad line" with scenarios {
  line = each("set a high\u{a0}6 low\u{a0}3", "set a high\u{a0}6", "set a high 6\u{a0}")
  expect_bad_line(
    "device a\nset a high 8 low 2\n{line}\n",
    "a: operator sets high=8 low=2: wants v1 [high=8 low=2]\n",
    3,
    "a setting's name or value can't hold white space, such as a no-break space",
  )
}

test "text after a CR makes a bad line, even in a comment" with scenarios {
  (input, stdout, line_number): (Str, Str, Int) = each(
    ("# a script\rdevice a\rset a high 8\r", "", 1),
    (
      "device a\r\nset a high 8\r\n# lower it\rset a high 6\rshow\r\n",
      "a: operator sets high=8: wants v1 [high=8]\n",
      3,
    ),
  )
  expect_bad_line(input, stdout, line_number, text_after_cr)
}

test "however its lines end, a script does all that it says, or stops where two run together"
    with scenarios {
  kinds: List<Str> = ["", "# note", "set a high 8", "clear a low"]
  endings: List<Str> = ["\n", "\r\n", "\r", "\r\r\n", "\r \n"]
  (first, first_end) = (each(kinds), each(endings))
  (second, second_end) = (each(kinds), each("\n", "\r\n", "\r", ""))
  with_tool(() => {
    expected = if first_end == "\r" and second != "" {
      CommandResult { exit_code: 2, stderr: "reconcile: line 2: {text_after_cr}\n" }
    } else {
      CommandResult { stdout: run_command("play", input: "device a\n{first}\n{second}\n").stdout }
    }

    expect run_command("play", input: "device a\n{first}{first_end}{second}{second_end}")
      == expected
  })
}
