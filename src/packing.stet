// Packs marks onto shared rows.
import ./marks { Interval, Mark }

// The least space between two tasks on a row.
pub const gap = 800

pub data Cell { row: Size, mark: Mark }

// The rectangle that a summary and its subtasks have to themselves.
pub data Frame { first_row: Size, rows: Size, across: Interval }

// Marks that have been given rows. A block grows to the right, and `row_ends` says how far each of
// its rows is taken. Every task that's drawn is in a block.
pub type Block {
  pub readonly cells: List<Cell>,
  pub readonly frames: List<Frame>,
  across: Interval,
  row_ends: List<Int>,
}
  // Two tasks share a row only if there's a gap between them.
  claim every i, a in @cells {
    every j, b in @cells {
      if i != j and a.row == b.row { are_apart(a.mark.footprint(), b.mark.footprint()) }
    }
  }
  claim every cell in @cells {
    cell.row < @row_ends.size
      and cell.mark.footprint().right <= @row_ends[cell.row]
      and @across.left <= cell.mark.footprint().left
      and cell.mark.footprint().right <= @across.right
  }

spec fn are_apart(a: Interval, b: Interval) -> Bool {
  a.right + gap <= b.left or b.right + gap <= a.left
}

// Nothing of one task is printed over anything of another.
pub proof fn nothing_is_overprinted(block: Block, i: Size, j: Size, x: Int) {
  require i < j < block.cells.size, block.cells[i].row == block.cells[j].row

  claim not (has_ink_at(block.cells[i].mark, x) and has_ink_at(block.cells[j].mark, x))
}

spec fn has_ink_at(mark: Mark, x: Int) -> Bool {
  mark.label.left <= x <= mark.label.right
    or (mark.bar is some(bar) and bar.left <= x <= bar.right)
    or (mark.shadow is some(shadow) and shadow.left <= x <= shadow.right)
}

// How many times the block has this very mark.
pub spec fn Block.copies(self, mark: Mark) -> Int { @cells.count(cell => cell.mark == mark) }

pub spec fn copies_in(blocks: [Block], mark: Mark) -> Int {
  claim result >= 0
  claim (result > 0) == any block in blocks { block.copies(mark) > 0 }

  blocks.sum(block => block.copies(mark))
}

pub spec fn has_task(blocks: [Block], task: Int) -> Bool {
  any mark: Mark { copies_in(blocks, mark) > 0 and mark.task == task }
}

pub fn Block.of(take mark: Mark) -> Block {
  claim every other: Mark {
    result.copies(other) == if other == old mark { 1 } else { 0 }
  }

  across = mark.footprint()
  Block { cells: [Cell { row: 0, mark }], frames: [], across, row_ends: [across.right] }
}

pub fn Block.rows(self) -> Size { @row_ends.size }

// Returns a block with `summary` on a row of its own above `members`, and a frame around them all.
pub fn family(take summary: Mark, members: Block) -> Block {
  claim result.rows() == members.rows() + 1
  claim every mark: Mark {
    result.copies(mark) == members.copies(mark) + if mark == old summary { 1 } else { 0 }
  }

  var block = Block.of(summary)
  block.add(members, 1)
  block.frames.push(Frame { first_row: 0, rows: block.rows(), across: block.across })
  block.row_ends = List.filled(block.rows(), block.across.right)
  block
}

// Packing from left to right is what keeps the number of rows low.
pub fn sort_for_packing(edit blocks: List<Block>) {
  claim every mark: Mark { copies_in(blocks, mark) == copies_in(old blocks, mark) }

  blocks.sort_by_int(block => block.across.left)
}

// Packs as many of the waiting blocks as fit in `max_rows`, in order, and leaves the others
// waiting. Returns none if none of them fits.
pub fn fill(edit waiting: List<Block>, max_rows: Int) -> Block? {
  claim if result is some(packed) { packed.rows() <= max_rows }

  // What's packed and what's still waiting are the tasks that went in: no mark is lost, repeated or
  // changed.
  claim every mark: Mark {
    copies_in(old waiting, mark) == copies_in(waiting, mark) + (result?.copies(mark) else 0)
  }

  claim (result is none) == every block in old waiting { block.rows() > max_rows }

  first = try waiting.find_where(block => block.rows() <= max_rows)
  var packed = waiting.remove(first)
  others = replace(edit waiting, [])
  spec unpacked = others
  for at, block in take others {
    invariant every mark: Mark {
      copies_in(old waiting, mark)
        == copies_in(waiting, mark) + packed.copies(mark) + copies_in(unpacked[at..], mark)
    }

    if packed.highest_room(block, max_rows) is some(row) {
      packed.add(block, row)
    } else {
      waiting.push(block)
    }
  }

  packed
}

// Returns the first row from which there's room for the whole rectangle around `other`.
fn Block.highest_room(self, other: Block, max_rows: Int) -> Size? {
  for row in 0..=min(@rows(), max_rows - other.rows()) {
    if @has_room(other, row) { return row }
  }

  none
}

fn Block.has_room(self, other: Block, first_row: Size) -> Bool {
  for row in first_row..min(@rows(), first_row + other.rows()) {
    if @row_ends[row] + gap > other.across.left { return false }
  }

  true
}

fn Block.add(edit self, other: Block, first_row: Size) {
  proved require first_row <= @rows() and @has_room(other, first_row)

  claim every mark: Mark {
    @copies(mark) == (old self).copies(mark) + other.copies(mark)
  }

  @row_ends.grow_to(first_row + other.rows(), other.across.right)
  for row in first_row..first_row + other.rows() { @row_ends[row] = other.across.right }
  @across = @across.hull(other.across)
  @cells.append(other.cells.map(cell => Cell { ..cell, row: cell.row + first_row }))
  @frames.append(other.frames.map(frame => Frame {
    ..frame,
    first_row: frame.first_row + first_row,
  }))
}
