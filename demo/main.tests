import system { FakeLog, FakeStdout }

test "the thorough mode splits the ship into its body, wings and tail" {
  var stdout = FakeStdout.new()
  code = with Console = edit stdout, Log = FakeLog.new() { main() }
  expect code == 0
  expect stdout.out.contains("""
    thorough: 4 pieces
      piece 0 has corners [2, 3, 4, 5]
      piece 1 has corners [5, 6, 7, 8]
      piece 2 has corners [8, 9, 10, 11]
      piece 3 has corners [0, 1, 2, 5, 8, 11, 12]
      cut 2-5 joins pieces 0 and 3
      cut 5-8 joins pieces 1 and 3
      cut 8-11 joins pieces 2 and 3
    """)
}
