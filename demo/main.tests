import system { FakeLog, FakeStdout }

test "in every month, the planner loses under a quarter of what first come, first served does" {
  var stdout = FakeStdout.new()
  code = with Console = edit stdout, Log = FakeLog.new() { main() }
  expect code == 0

  var months = 0
  output = stdout.out.utf8_lossy().replace(",", "")
  for line in output.lines() {
    cells = line.words().list()
    if cells.size == 5 and cells[3].to_int() is some(lost) and cells[4].to_int() is some(without) {
      expect lost * 4 < without
      months += 1
    }
  }

  expect months == 8
}
