import system { FakeLog, FakeStdout }

test "the demo shows the hazard, and then the layer preventing it" {
  var stdout = FakeStdout.new()
  code = with Console = edit stdout, Log = FakeLog.new() { main() }
  expect code == 0
  expect stdout.out.utf8_lossy() == """
    On the bare machine, one alias writes 'draft' and another reads '.....'.

    With the mapping layer:
      an aligned alias reads         'draft'  flushes 0, purges 0, saved 1
      an unaligned alias reads       'draft'  flushes 1, purges 0, saved 1
      after an edit, a disk reads    'final'  flushes 2, purges 0, saved 2
      after a packet, an alias reads 'reply'  flushes 2, purges 1, saved 1
      the frame's next owner reads   '.....'  flushes 2, purges 2, saved 2

    While a disk fills the frame, a sector at a time:
      after three sectors, 2560 bytes are left
      a read is refused: an unfinished transfer holds the frame
      reuse is refused: an unfinished transfer holds the frame
      finishing is refused: the transfer still has bytes to move
      at the end, its owner reads    'paged'  flushes 3, purges 2, saved 2

    When a packet is shorter than the 1536 bytes that were set aside:
      finishing is refused: the transfer still has bytes to move
      stopping says that 60 bytes came
      the frame's owner then reads   'hello'  flushes 3, purges 3, saved 2

    """
}
