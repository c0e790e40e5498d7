import system { FakeLog, FakeStdout }

const expected = """
                        objects  batches    freed   traces    freed
  Temporary pairs           304       29   29,696        0        0
    pop, and a batch          0       30   30,000        0        0
    a full trace              0       30   30,000        1        0
  One growing list       20,000       19        0        0        0
    pop, and a batch          0       20   20,000        0        0
    a full trace              0       20   20,000        1        0
  Pairs in cycles         8,156       29        0        1   21,844
    pop, and a batch      8,156       30        0        1   21,844
    a full trace              0       30        0        2   30,000
  """

test "only the cycles need a trace" {
  var stdout = FakeStdout.new()
  code = with Console = edit stdout, Log = FakeLog.new() { main() }
  expect code == 0 and stdout.out.utf8_lossy() == expected + "\n"
}
