// Finds each row's parent and children, and refuses a file whose rows don't fit together.
import ./remarks { Remark }
import ./sheet { Row, Sheet }

// How the rows are related. Both lists have an entry for each row, and name rows by their indexes.
pub type Links { pub readonly parents: List<Size?>, pub readonly children: List<List<Size>> }
  claim @parents.size == @children.size
  claim every at, family in @children {
    has_no_repeats(family)
      and every child in family { child < @parents.size and @parents[child] == at }
  }

pub spec fn has_no_repeats(indexes: [Size]) -> Bool {
  every j in 0..indexes.size {
    every i in 0..j { indexes[i] != indexes[j] }
  }
}

pub spec fn is_child_of(child: Row, parent: Row) -> Bool {
  not child.parent.is_empty() and child.parent == parent.id
}

// Fails with every row that has a wrong id, a wrong parent or missing dates.
pub fn link(found: Sheet) -> Links {
  claim if succeeds {
    result.parents.size == found.rows.size and every child in 0..found.rows.size {
      every parent in 0..found.rows.size {
        (result.parents[child] == parent) == is_child_of(found.rows[child], found.rows[parent])
          and result.children[parent].has(child)
            == is_child_of(found.rows[child], found.rows[parent])
      }
    }
  }

  rows = found.rows
  var by_id = Map<Text, Size>(), mistakes = List<Remark>()
  for at, row in rows {
    invariant every id, first in by_id { first < at and rows[first].id == id and not id.is_empty() }
    invariant if mistakes.is_empty() {
      every done in 0..at { rows[done].id.is_empty() or by_id.get(rows[done].id) == done }
    }

    if by_id.get(row.id) is some(first) {
      mistakes.push(row.remark("the id \"{row.id}\" is already used on line {rows[first].line}"))
    } else if not row.id.is_empty() {
      by_id[row.id] = at
    }
  }

  parents: List<Size?> = rows.map(row => copy by_id.get(row.parent))
  var children = List.filled(rows.size, List<Size>())
  for at, row in rows {
    invariant every parent, family in children {
      has_no_repeats(family) and every child in family { child < at and parents[child] == parent }
    }

    invariant every child in 0..at {
      if parents[child] is some(parent) { children[parent].has(child) }
    }

    if parents[at] is some(parent) {
      children[parent].push(at)
    } else if not row.parent.is_empty() {
      mistakes.push(row.remark("the parent \"{row.parent}\" isn't the id of any task"))
    }
  }

  for at, row in rows {
    if row.current is none and children[at].is_empty() {
      mistakes.push(row.remark("a task with no subtasks needs a start and an end"))
    }
  }

  // None of these is listed yet, since each has a parent and a child, and is the first with its id.
  mistakes.extend(in_circles(parents).map(at => rows[at].remark("the task is its own ancestor")))

  if not mistakes.is_empty() { fail found.refusal(mistakes.sorted_by(each => each.line)) }
  Links { parents, children }
}

// Returns the rows that are their own ancestors. It climbs from each row until it meets one that it
// has seen, and has gone round a circle if it saw that one on the same climb.
fn in_circles(parents: [Size?]) -> List<Size> {
  var found = List<Size>(), is_seen = List.filled(parents.size, false)
  for start in 0..parents.size {
    var climb = List<Size>(), next: Size? = start
    while next is some(at) and not is_seen[at] {
      is_seen[at] = true
      climb.push(at)
      next = parents[at]
    }

    if next is some(met) and climb.find(met) is some(step) { found.extend(climb[step..]) }
  }

  found
}

// Orders the rows so that each comes before its parent.
pub fn Links.children_first(self) -> List<Size> {
  claim has_no_repeats(result)
    and (every at in 0..@parents.size { result.has(at) })
    and every step, at in result {
      at < @parents.size and if @parents[at] is some(parent) { result[step + 1..].has(parent) }
    }

  @parents_first().reversed()
}

// Orders the rows so that each comes after its parent.
fn Links.parents_first(self) -> List<Size> {
  claim has_no_repeats(result)
    and (every at in 0..@parents.size { result.has(at) })
    and every step, at in result {
      at < @parents.size and if @parents[at] is some(parent) { result[..step].has(parent) }
    }

  var order = List<Size>(), next = 0
  for at, parent in @parents {
    if parent is none { order.push(at) }
  }

  while next < order.size {
    invariant every step, at in order {
      at < @parents.size
        and if @parents[at] is some(parent) {
          any i in 0..min(step, next) { order[i] == parent }
        }
    }

    order.extend(@children[order[next]])
    next += 1
  }

  reached = Set.of(order)
  for at in 0..@parents.size {
    if not reached.has(at) { panic("link refuses a circle, so every row is below a top") }
  }

  order
}
