// These show that the machine really has the hazards that the mapping layer is there to prevent.

const frame = Frame(1)

// Pages 0 to 6 are writable aliases of `frame`, and page 8 competes with 0 and 4 for color 0.
fn aliased_machine() -> Machine {
  var machine = Machine.new(Geometry { pages: 9, frames: 2, colors: 4 })
  for page in 0..7 {
    machine.set_entry(Page(u32(page)), Entry { frame, access: :writable })
  }

  machine.set_entry(Page(8), Entry { frame: Frame(0), access: :writable })
  machine
}

fn Machine.peek(edit self, page: u32) -> u8 {
  var out = [u8(0)]
  expect @load(Page(page), 0, edit out) == :done
  out[0]
}

fn Machine.poke(edit self, page: u32, byte: u8) { expect @store(Page(page), 0, [byte]) == :done }

fn Machine.in_memory(self) -> u8 {
  var out = [u8(0)]
  @device_read(frame, 0, edit out)
  out[0]
}

test "a write is seen at its own color, and not at another or by a device" {
  var machine = aliased_machine()
  machine.poke(0, 7)
  expect machine.peek(4) == 7
  expect machine.peek(1) == 0
  expect machine.in_memory() == 0
}

test "a flush writes back, but another color stays stale until it's purged" {
  var machine = aliased_machine()
  expect machine.peek(1) == 0
  machine.poke(0, 7)
  machine.flush(frame, 0)
  expect machine.in_memory() == 7
  expect machine.peek(1) == 0
  machine.purge(frame, 1)
  expect machine.peek(1) == 7
  expect machine.memory.flushes == 1 and machine.memory.purges == 1
}

test "a purge loses its own frame's writes, and no other's" {
  var machine = aliased_machine()
  machine.poke(0, 7)
  machine.purge(Frame(0), 0)
  expect machine.peek(0) == 7
  machine.purge(frame, 0)
  expect machine.peek(0) == 0
}

test "an evicted dirty line overwrites what a device wrote after it" {
  var machine = aliased_machine()
  machine.poke(0, 7)
  machine.device_write(frame, 0, [9])
  expect machine.in_memory() == 9
  expect machine.peek(8) == 0
  expect machine.in_memory() == 7
}

test "an access that the page table doesn't allow faults" {
  var machine = aliased_machine(), out = [u8(5)]
  expect machine.load(Page(7), 0, edit out) == :fault
  expect out == [5]
  machine.set_entry(Page(7), Entry { frame, access: :readable })
  expect machine.store(Page(7), 0, [1]) == :fault
  expect machine.peek(7) == 0
}

test "an access can cross lines, and reach the end of its page" {
  var machine = aliased_machine(), out = [u8(0); 70]
  bytes = List.filled_by(70, i => u8(i + 1))
  offset = each(0, 31, 4026)
  expect machine.store(Page(0), offset, bytes) == :done
  machine.flush(frame, 0)
  machine.device_read(frame, offset, edit out)
  expect out[..] == bytes
  machine.device_write(frame, offset, bytes.reversed())
  expect machine.load(Page(1), offset, edit out) == :done
  expect out[..] == bytes.reversed()
}
