import system { FakeLog, FakeStdout }

test "the demo advises one buyer before two sales, and three after them, with limits or by pages" {
  var stdout = FakeStdout.new()
  code = with Console = edit stdout, Log = FakeLog.new() { main() }
  expect code == 0
  expect stdout.out.utf8_lossy() == """
    Ana would pay $5,000 for an extra square meter:
      unit 102, 68 m² for $318,000
      unit 202, 68 m² for $318,000
      unit 302, 76 m² for $372,000
      Below about $4,153, unit 101 would come first.
      Above about $5,956, unit 103 would come first.

    Units 102 and 202 are sold.

    Ben would pay $5,000 for an extra square meter:
      unit 302, 76 m² for $372,000
      unit 101, 42 m² for $210,000
      unit 103, 91 m² for $455,000
      Below about $4,764, unit 101 would come first.
      Above about $5,533, unit 103 would come first.

    Cho would pay $6,000 but has $450,000 and needs 50 m². That leaves 2 homes:
      unit 302, 76 m² for $372,000
      unit 301, 55 m² for $289,000
      Below about $3,952, unit 301 would come first.
      With $5,000 more, unit 103 would come first.

    Dev would pay $4,000, and browses up to $400,000:
      unit 101, 42 m² for $210,000
      unit 201, 42 m² for $216,000
      unit 302, 76 m² for $372,000
      [Show more]
      unit 301, 55 m² for $289,000

    The favorites of all buyers:
      101 gives way to 302 at about $4,764
      302 gives way to 103 at about $5,533
      103 gives way to 401 at about $8,589

    """
}
