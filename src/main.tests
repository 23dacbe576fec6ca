// These tests run the real main on a simulated machine.
import server/scenarios { CommandResult, run_command }

const reset_script: [u8] = embed "../scenarios/reset.txt"
const reset_output: [u8] = embed "../scenarios/reset.out"

fn with_tool(scene: fn()) { scenarios.run(main, autostart: false, scene) }

test "the sample scenario prints what its .out file says" with scenarios {
  with_tool(() => {
    scenarios.write_file("reset.txt", reset_script)
    expect run_command("play reset.txt") == CommandResult { stdout: reset_output.utf8_lossy() }
  })
}

test "a script on standard input can clear a setting, and act on nodes that are off"
    with scenarios {
  input = """
    device a
    set a rate 1
    clear a rate
    crash server
    set a rate 2
    sync a
    restart server
    sleep a
    deliver a #1
    deliver a 2
    crash a
    sync a
    restart a

    """
  expected = """
    a: operator sets rate=1: wants v1 [rate=1]
    a: operator clears rate: wants v2 []
    server: crashes
    a: operator sets rate=2: fails, the server is down
    a: wakes; sends #1 hello(99ec5f36cb75f2b4)
    a: delivery of #1 hello(99ec5f36cb75f2b4): fails, the server is down
    server: restarts
    a: sleeps
    a: delivery of #1 hello(99ec5f36cb75f2b4): server issues an epoch; sends #2 welcome(99ec5f36cb75f2b4, epoch 1)
    a: delivery of #2 welcome(99ec5f36cb75f2b4, epoch 1): fails, the device is asleep
    a: crashes
    a: wakes: fails, the device is down
    a: restarts; sends #3 hello(bf6e1f784956452a)

    """
  with_tool(() => {
    expect run_command("play", input: input) == CommandResult { stdout: expected }
  })
}

test "a mistake in a script stops it, and names the line" with scenarios {
  (line, problem): (Str, script.Problem) = each(
    ("jump a", :unknown_command),
    ("set a rate", :unknown_command),
    ("wake b", :unknown_device),
    ("reset server", :unknown_device),
    ("device a", :name_taken),
    ("device server", :name_taken),
    ("deliver a 1", :unknown_message),
    ("deliver a first", :unknown_message),
  )
  with_tool(() => {
    expect run_command("play", input: "device a\n\n{line}\nshow\n")
      == CommandResult { exit_code: 2, stderr: "reconcile: line 3: {problem.message}\n" }
  })
}

test "a script that's missing or isn't text is refused" with scenarios {
  with_tool(() => {
    expect run_command("play x")
      == CommandResult { exit_code: 2, stderr: "reconcile: \"x\": no such file or folder\n" }
    scenarios.write_file("x", [u8(0xff)])
    expect run_command("play x")
      == CommandResult { exit_code: 2, stderr: "reconcile: line 1: the line isn't UTF-8\n" }
  })
}
