// What `run` prints. main.tests has its options, and simulation.tests what happens in a run.
import server/scenarios { CommandResult, run_command }
import ./main { with_tool }

test "a run with no trouble only has its devices join" with scenarios {
  with_tool(() => {
    result = run_command("run --devices 2 --duration 0s")
    expect result.exit_code == 0 and result.stderr == ""

    // Each sends a hello, is welcomed and reports, and then checks in four more times.
    expect result.stdout.lines()[0].words().list() == ["messages", "sent", "14"]
    expect result.stdout.count("yes") == 2
    expect result.stdout.ends_with("after the network settled, and stayed so.\n")
  })
}

test "the printed time to sync is when the trace shows the server's last news" with scenarios {
  with_tool(() => {
    lines = run_command("run --duration 1m --loss 100 --changes 600 --trace").stdout.lines()
    news = lines.last_where(line => line.ends_with("server records it")) else ""
    expect news.starts_with("00:01:0")
    time = Duration.from_ms(news[7..12].replace(".", "").to_int() else 0)
    expect lines.last()
      == "Every device was in sync {time} after the network settled, and stayed so."
  })
}

test "a seed prints exactly this run, which --moves leaves alone if there are no groups"
    with scenarios {
  expected = """
    messages sent                              543
      lost                                     100
      extra copies                             149
      copies delayed                           113
      copies that found a node down              0
    changes accepted                            40
    changes refused while the server was down    0
    server crashes                               2
    device crashes                               6
    factory resets                               8
    updates applied                             38
    messages for a past self, ignored            9
    stale reports, ignored                      59

    device   power  in sync  desired  reported      running
    sensor1  awake  yes      v11      epoch 9, v11  v11 [gain=17]
    sensor2  awake  yes      v15      epoch 9, v15  v15 [gain=40 rate=29 threshold=87]
    sensor3  awake  yes      v14      epoch 6, v14  v14 [rate=37]

    Every device was in sync 800ms after the network settled, and stayed so.

    """
  with_tool(() => {
    expect run_command("run --seed 3 --duration 2h --groups 0 --moves 50")
      == CommandResult { stdout: expected }
  })
}
