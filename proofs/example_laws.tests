test "the laws about README.md's examples run those examples" {
  var mapper = written_mapper()
  expect packet_received(edit mapper, frame, [1, 2, 3]) == 3
  expect make(edit mapper, :read(Page(1), 0, 3)) == [1, 2, 3]
  sectors_loaded(edit mapper, Page(3), frame, [4; 512], [5; 512])
  expect make(edit mapper, :read(Page(3), 511, 2)) == [4, 5]
  expect sectors_loaded(edit mapper, Page(4), frame, [6; 512], []) fails :unfinished
  expect make(edit mapper, :read(Page(4), 511, 2)) == [6, 0]
}
