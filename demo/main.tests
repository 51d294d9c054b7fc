import system { FakeStdin, FakeStdout }

const client: [u8] = embed "client.txt"

test "it explains the sample" with Stdin = FakeStdin.new(client), Console = FakeStdout.new() {
  expect main() == 1
  expect Console.out.utf8_lossy() == """
    line 1: 123450 cents
    line 2: in doubt: the source doesn't settle its number format
    line 3: -8710 cents
    line 4: in conflict: its number format isn't the source's
    line 5: unreadable: it isn't a whole number of cents
    line 6: unreadable: it has no digits

    format: 1.234.567,89 (shown by lines 1, 2, 3, 5)
    negative: 5- (shown by line 3)
    currency: € (shown by lines 1, 3)
    conflicts: line 4

    """
}

test "it shortens a long list of lines"
    with Stdin = FakeStdin.new("1-\n".repeat(7)), Console = FakeStdout.new() {
  expect main() == 0
  expect Console.out.contains("negative: 5- (shown by lines 1, 2, 3, 4, 5 and 2 more)\n")
}
