const frame = Frame(1)

fn TransferTable.begin(edit self, direction: Direction, start: Int, end: Int) -> Transfer? {
  transfer = try @next_handle()
  @add(transfer, Progress { frame, direction, start, next: start, end })
  transfer
}

test "a frame is held by each of its transfers, up to the table's size" {
  direction = each(Direction.all)
  var transfers = TransferTable.new(2), handles = List<Transfer>()
  for at in 0..256 {
    handles.push(transfers.begin(direction, at, at + 1) else never)
  }

  expect transfers.begin(direction, 256, 257) is none
  expect transfers.hold(Frame(0)) == :free

  for removed, handle in handles {
    expect transfers.hold(frame) == :held(direction, 256 - removed)
    transfers.remove(handle)
  }

  expect transfers.hold(frame) == :free
}

test "a removed transfer's handle finds nothing, however often its slot is used again" {
  var transfers = TransferTable.new(2)
  first = transfers.begin(:inbound, 0, 1) else never
  transfers.remove(first)
  for _ in 0..70_000 {
    later = transfers.begin(:inbound, 0, 1) else never
    expect later.slot == first.slot and transfers.progress(first) is none
    transfers.remove(later)
  }
}

test "inbound ranges conflict only if they share a byte, moved or not" {
  var transfers = TransferTable.new(2)
  transfer = transfers.begin(:inbound, 10, 20) else never
  transfers.advance(transfer, each(0, 5, 10))
  for (start, end) in [(0, 11), (12, 13), (19, 30), (0, 30)] {
    expect transfers.conflicts(frame, :inbound, start, end)
  }

  for (start, end) in [(0, 10), (20, 30), (15, 15)] {
    expect not transfers.conflicts(frame, :inbound, start, end)
  }
}

test "the same range of another frame doesn't conflict" {
  var transfers = TransferTable.new(2)
  _ = transfers.begin(:inbound, 0, 1)
  elsewhere = Progress { frame: Frame(0), direction: :inbound, start: 1, next: 1, end: 2 }
  transfers.add(transfers.next_handle() else never, elsewhere)
  expect not transfers.conflicts(frame, :inbound, 1, 2)
}
