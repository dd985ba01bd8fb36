import system { FakeLog, FakeStdout }

const messages = """
  --- 1 of 6, 143 characters
  # Spring inspection

  Open a hive only on a calm day that's warmer than 15 degrees. Work from the side, so that you stay out of the flight path.
  --- 2 of 6, 99 characters
  # (cont.) Spring inspection

  Ten minutes is enough, since brood chills quickly once it's uncovered.
  --- 3 of 6, 196 characters
  # (cont.) Spring inspection

  ## Steps

  1. Puff a little smoke at the entrance, and wait.
  2. Lift out an end frame, to make room for the rest.
  3. Look for eggs, which show that the queen is laying.
  --- 4 of 6, 98 characters
  # (cont.) Spring inspection

  ## (cont.) Steps

  4. Put the frames back in the order that you found.
  --- 5 of 6, 176 characters
  # (cont.) Spring inspection

  ## Signs

  | You see | What to do |
  |-|-|
  | Little honey | Feed thin syrup |
  | Bees on every frame | Add a box |
  | Queen cells | Divide the colony |
  --- 6 of 6, 112 characters
  # (cont.) Spring inspection

  ## (cont.) Signs

  | You see | What to do |
  |-|-|
  | No eggs | Look again in a week |
  """

test "each message has its headings, its table's header and its list's numbers" {
  var stdout = FakeStdout.new()
  code = with Console = edit stdout, Log = FakeLog.new() { main() }
  expect code == 0
  expect stdout.out.utf8_lossy() == "{messages}\n"
}
