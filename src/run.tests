// What `run` prints. main.tests has its options, and simulation.tests what happens in a run.
import server/scenarios { CommandResult, run_command }
import ./main { with_tool }

test "a run with no trouble only has its devices join" with scenarios {
  with_tool(() => {
    result = run_command("run --devices 2 --duration 0s")
    expect result.exit_code == 0 and result.stderr == ""

    // Each sends a hello, is welcomed and reports, and then checks in four more times.
    expect result.stdout.lines()[0].words().list() == ["messages", "sent", "14"]
    expect result.stdout.count("yes") == 2
    expect result.stdout.ends_with("after the network settled, and stayed so.\n")
  })
}

test "the printed time to sync is when the trace shows the server's last news" with scenarios {
  with_tool(() => {
    lines = run_command("run --duration 1m --loss 100 --changes 600 --trace").stdout.lines()
    news = lines.last_where(line => line.ends_with("server records it")) else ""
    expect news.starts_with("00:01:0")
    time = Duration.from_ms(news[7..12].replace(".", "").to_int() else 0)
    expect lines.last()
      == "Every device was in sync {time} after the network settled, and stayed so."
  })
}

test "a seed prints exactly this run, which --moves leaves alone if there are no groups"
    with scenarios {
  expected = """
    messages sent                              543
      lost                                     100
      extra copies                             149
      copies delayed                           113
      copies that found a node down              0
    changes accepted                            40
    changes refused while the server was down    0
    server crashes                               2
    device crashes                               6
    factory resets                               8
    updates applied                             38
    messages for a past self, ignored            9
    stale reports, ignored                      59

    device   power  in sync  desired  reported      running
    sensor1  awake  yes      v11      epoch 9, v11  v11 [gain=17]
    sensor2  awake  yes      v15      epoch 9, v15  v15 [gain=40 rate=29 threshold=87]
    sensor3  awake  yes      v14      epoch 6, v14  v14 [rate=37]

    Every device was in sync 800ms after the network settled, and stayed so.

    """
  with_tool(() => {
    expect run_command("run --seed 3 --duration 2h --groups 0 --moves 50")
      == CommandResult { stdout: expected }
  })
}

test "a seed prints exactly this trace, whose server is down until the network settles"
    with scenarios {
  command = "run --seed 1 --devices 2 --groups 2 --duration 20s --changes 200 --moves 200"
    + " --crashes 120 --resets 100 --max-delay 5s --trace"
  expected = """
    00:00:03.931 group2: operator clears threshold rate: has []
    00:00:03.931 sensor2: still wants v0 []
    00:00:04.805 server: crashes
    00:00:05.187 sensor1: operator assigns it to group1: fails, the server is down
    00:00:08.126 sensor1: operator sets gain=17: fails, the server is down
    00:00:09.235 sensor2: operator sets gain=79: fails, the server is down
    00:00:14.292 sensor1: is factory reset; sends #1 hello(92f89756082a4514)
    00:00:14.780 sensor1: delivery of #1 hello(92f89756082a4514): fails, the server is down
    00:00:16.292 sensor1: checks in; sends #2 hello(92f89756082a4514)
    00:00:16.682 sensor1: delivery of #2 hello(92f89756082a4514): fails, the server is down
    00:00:16.983 sensor2: operator assigns it to group2: fails, the server is down
    00:00:18.292 sensor1: checks in; sends #3 hello(92f89756082a4514)
    00:00:18.292 sensor1: #3 is lost
    00:00:20.000 network: settles
    00:00:20.000 server: restarts
    00:00:20.000 sensor1: checks in; sends #4 hello(92f89756082a4514)
    00:00:20.000 sensor2: wakes; sends #1 hello(853b559647364cea)
    00:00:20.267 sensor1: delivery of #4 hello(92f89756082a4514): server issues an epoch; sends #5 welcome(92f89756082a4514, epoch 1)
    00:00:20.394 sensor2: delivery of #1 hello(853b559647364cea): server issues an epoch; sends #2 welcome(853b559647364cea, epoch 1)
    00:00:20.452 sensor2: delivery of #2 welcome(853b559647364cea, epoch 1): device joins; sends #3 report(epoch 1, v0)
    00:00:20.678 sensor1: delivery of #5 welcome(92f89756082a4514, epoch 1): device joins; sends #6 report(epoch 1, v0)
    00:00:20.773 sensor1: delivery of #6 report(epoch 1, v0): server records it
    00:00:20.808 sensor2: delivery of #3 report(epoch 1, v0): server records it
    00:00:22.000 sensor1: checks in; sends #7 report(epoch 1, v0)
    00:00:22.000 sensor2: checks in; sends #4 report(epoch 1, v0)
    00:00:22.248 sensor2: delivery of #4 report(epoch 1, v0): server knew that
    00:00:22.268 sensor1: delivery of #7 report(epoch 1, v0): server knew that
    00:00:24.000 sensor1: checks in; sends #8 report(epoch 1, v0)
    00:00:24.000 sensor2: checks in; sends #5 report(epoch 1, v0)
    00:00:24.336 sensor2: delivery of #5 report(epoch 1, v0): server knew that
    00:00:24.354 sensor1: delivery of #8 report(epoch 1, v0): server knew that
    00:00:26.000 sensor1: checks in; sends #9 report(epoch 1, v0)
    00:00:26.000 sensor2: checks in; sends #6 report(epoch 1, v0)
    00:00:26.295 sensor2: delivery of #6 report(epoch 1, v0): server knew that
    00:00:26.364 sensor1: delivery of #9 report(epoch 1, v0): server knew that
    00:00:28.000 sensor1: checks in; sends #10 report(epoch 1, v0)
    00:00:28.000 sensor2: checks in; sends #7 report(epoch 1, v0)
    00:00:28.344 sensor2: delivery of #7 report(epoch 1, v0): server knew that
    00:00:28.411 sensor1: delivery of #10 report(epoch 1, v0): server knew that

    messages sent                              17
      lost                                      1
      extra copies                              0
      copies delayed                            0
      copies that found a node down             2
    changes accepted                            0
    group changes accepted                      1
    moves accepted                              0
    changes refused while the server was down   4
    server crashes                              1
    device crashes                              0
    factory resets                              1
    updates applied                             0
    messages for a past self, ignored           0
    stale reports, ignored                      0

    device   power  in sync  desired  reported     running
    sensor1  awake  yes      v0       epoch 1, v0  v0 []
    sensor2  awake  yes      v0       epoch 1, v0  v0 []

    Every device was in sync 808ms after the network settled, and stayed so.

    """
  with_tool(() => {
    expect run_command(command) == CommandResult { stdout: expected }
  })
}
