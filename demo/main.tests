import system { FakeLog, FakeStdout }

test "the call stops waiting and losing packets once the secret changes" {
  var stdout = FakeStdout.new()
  code = with Console = edit stdout, Log = FakeLog.new() { main() }
  expect code == 0
  expect stdout.out.utf8_lossy().lines() == [
    "Before rotating     bucket backlog deficit    sent dropped    wait",
    "  download               2   58200     180     366     796    18.8",
    "  call                   2   58200     180      55     139    19.5",
    "  game                   0       0       0     400       0     0.0",
    "After rotating      bucket backlog deficit    sent dropped    wait",
    "  download               0   57000     482     346     854    21.5",
    "  call                   4       0       0     206       0     0.3",
    "  game                  12       0       0     400       0     0.0",
  ]
}
