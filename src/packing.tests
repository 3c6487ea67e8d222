fn plain_mark(task: Size, left: Int, right: Int) -> Mark {
  bar = Interval { left, right }
  Mark { task, reach: bar, bar, shadow: none, label: bar, words: [] }
}

fn single(task: Size, left: Int, right: Int) -> Block { Block.of(plain_mark(task, left, right)) }

fn packed(take blocks: List<Block>) -> Block {
  sort_for_packing(edit blocks)
  fill(edit blocks, Int.max_value()) else panic("there's no limit on rows")
}

fn Block.rows_by_task(self) -> List<Size> {
  @cells.sorted_by(cell => cell.mark.task).map(cell => cell.row)
}

test "tasks share a row from the gap upward" {
  expect packed([single(0, 0, 1000), single(1, 1800, 2000)]).rows_by_task() == [0, 0]
  expect packed([single(0, 0, 1000), single(1, 1799, 2000)]).rows_by_task() == [0, 1]
}

test "a label or a shadow keeps a neighbor off the row" {
  wide = Interval { left: 0, right: 5000 }
  neighbor = single(1, 4000, 6000)
  expect packed([Block.of(Mark { ..plain_mark(0, 0, 100), label: wide }), neighbor]).rows() == 2
  expect packed([Block.of(Mark { ..plain_mark(0, 0, 100), shadow: wide }), neighbor]).rows() == 2
}

test "a stranger isn't packed into a family's frame" {
  phase = family(plain_mark(0, 0, 9000), packed([single(1, 0, 1000), single(2, 0, 9000)]))
  block = packed([phase, single(3, 4000, 5000), single(4, 9800, 9900)])
  expect block.rows_by_task() == [0, 1, 2, 3, 0]
  expect block.frames
    == [Frame { first_row: 0, rows: 3, across: Interval { left: 0, right: 9000 } }]
}

test "what doesn't fit is left waiting" {
  var waiting: List<Block> = [single(0, 0, 10), single(1, 0, 10), single(2, 5000, 6000)]
  expect fill(edit waiting, 0) is none
  expect fill(edit waiting, 1)?.cells.map(cell => cell.mark.task) == [0, 2]
  expect waiting == [single(1, 0, 10)]
}

test "single tasks take no more rows than their most crowded point needs" (bars: List<(u8, u8)>) {
  if bars.is_empty() { return }
  var blocks = List<Block>(), most = 0
  for task, (start, length) in bars {
    blocks.push(single(task, Int(start) * 100, (Int(start) + length) * 100))
    most = max(most, bars.count(other => other.0 <= start < Int(other.0) + other.1 + 8))
  }

  block = packed(blocks)
  expect (block.rows(), block.cells.size) == (most, bars.size)
}
