// Groups a plan's tasks by team, and within a team under their summaries.
part proofs/lanes

import ./marks { Mark, Scale }
import ./packing { Block, copies_in, has_task }
import ./plan { Plan, Task }
import ./span { Span }

// Each frame takes a row of every page that it's on, so deeper summaries go without one.
pub const max_nested_frames = 5

// `tasks` has all of the team's tasks, and `outermost` those that aren't in a summary's frame.
pub data Lane { team: Text, tasks: List<Size> = [], outermost: List<Size> = [] }

// `members` has, for each task of the plan, the tasks in its frame. `notes` names each subtask's
// parent, for wherever its frame doesn't show that.
pub type Outline {
  pub readonly lanes: List<Lane>,
  members: List<List<Size>>,
  parents: List<Size?>,
  notes: List<Text>,
}

// Whether the mark truly shows one of the team's tasks.
pub spec fn belongs(mark: Mark, tasks: [Task], team: Str, scale: Scale) -> Bool {
  mark.task < tasks.size
    and tasks[mark.task].about.team == team
    and mark.shows(tasks[mark.task], scale)
}

// Lanes are in the order in which the file first has a task of theirs.
pub fn Outline.new(plan: Plan) -> Outline {
  claim result.is_of(plan.tasks)

  tasks = plan.tasks
  var hosts = List<Size?>.filled(tasks.size, none), depths = List.filled(tasks.size, 0)
  var parents = List<Size?>.filled(tasks.size, none), notes = List.filled(tasks.size, Text())
  for at, summary in reverse tasks {
    invariant hosts.size == tasks.size and every member, found in hosts {
      if found is some(host) { can_host(tasks, host, member) }
    }

    for child in summary.children {
      invariant hosts.size == tasks.size and every member, found in hosts {
        if found is some(host) { can_host(tasks, host, member) }
      }

      if tasks[child].about.team == summary.about.team {
        depths[child] = depths[at] + 1
        hosts[child] = if depths[at] < max_nested_frames { at } else { hosts[at] }
      }

      parents[child] = at
      notes[child] = "in {summary.about.name}"
    }
  }

  var lanes = Map<Text, Lane>(), members = List.filled(tasks.size, List<Size>())
  order = List.filled_by(tasks.size, at => Size(at)).sorted_by(at => tasks[at].about.line)
  prove every at in 0..tasks.size { order.has(at) }
  for step, at in order {
    invariant are_frames(members, tasks)
    invariant every name, found in lanes {
      found.team == name
        and every top in found.outermost { top < tasks.size and tasks[top].about.team == name }
    }

    invariant every done in order[..step] {
      done < tasks.size
        and lanes.get(tasks[done].about.team) is some(found)
        and is_listed(done, found, members)
    }

    team = tasks[at].about.team
    edit lane = lanes.get_or_insert(team, Lane { team })
    lane.tasks.push(at)
    if hosts[at] is some(host) { members[host].push(at) } else { lane.outermost.push(at) }
  }

  Outline { lanes: lanes.values(), members, parents, notes }
}

// Returns all that a lane has in the window, in blocks of at most `max_rows` that are ready to
// pack.
pub fn Outline.lane_blocks(
  self,
  plan: Plan,
  lane: Size,
  scale: Scale,
  max_rows: Int,
) -> List<Block> {
  proved require @is_of(plan.tasks) and lane < @lanes.size

  claim every mark: Mark {
    if copies_in(result, mark) > 0 { belongs(mark, plan.tasks, @lanes[lane].team, scale) }
  }

  claim every at, task in plan.tasks {
    if task.about.team == @lanes[lane].team and task.is_in(scale.window) { has_task(result, at) }
  }

  blocks = @blocks(plan, @lanes[lane].outermost, scale, max_rows)
  prove every at, task in plan.tasks {
    if task.about.team == @lanes[lane].team and task.is_in(scale.window) { has_task(blocks, at) }
  } by {
    is_reached(at, @lanes[lane], @members, plan.tasks)
  }

  blocks
}

// Returns those of `tasks` that are in the window, with their members, in blocks of at most
// `max_rows` that are ready to pack. A family that's taller is divided, and each part is headed by
// the summary. `host` heads the frame that the blocks will go in.
fn Outline.blocks(
  self,
  plan: Plan,
  tasks: [Size],
  scale: Scale,
  max_rows: Int,
  host: Size? = none,
) -> List<Block> {
  proved require are_frames(@members, plan.tasks)

  claim has_only(result, tasks, plan.tasks, scale)
  claim has_all(result, tasks, @members, plan.tasks, scale.window)

  var blocks = List<Block>()
  for step, at in tasks {
    invariant has_only(blocks, tasks, plan.tasks, scale)
    invariant has_all(blocks, tasks[..step], @members, plan.tasks, scale.window)

    note: Str = if @parents[at] == host { "" } else { @notes[at] }
    mark = marks.mark(at, plan.tasks[at], note, scale) else {
      // A member's shadow may be in a window that has nothing of its summary.
      blocks.append(@blocks(plan, @members[at], scale, max_rows, host))
      continue
    }

    members = @blocks(plan, @members[at], scale, max_rows - 1, at)
    spec before = blocks
    spec inner = members
    blocks.append(headed_by(mark, members, max_rows))
    prove every other: Mark {
      (copies_in(blocks, other) > 0)
        == (copies_in(before, other) > 0 or copies_in(inner, other) > 0 or other == mark)
    }
  }

  packing.sort_for_packing(edit blocks)
  blocks
}

// Returns `head` alone if nothing is waiting, and otherwise above each part of what is.
fn headed_by(head: Mark, take waiting: List<Block>, max_rows: Int) -> List<Block> {
  claim every mark: Mark {
    (copies_in(result, mark) > 0) == (mark == head or copies_in(old waiting, mark) > 0)
  }

  if waiting.is_empty() { return [Block.of(head)] }

  var parts = List<Block>()
  while not waiting.is_empty() {
    invariant every mark: Mark {
      copies_in(parts, mark) + copies_in(waiting, mark)
        == copies_in(old waiting, mark) + if mark == head { parts.size } else { 0 }
    }

    members = packing.fill(edit waiting, max_rows - 1) else panic("a page has a row per frame")
    parts.push(packing.family(head, members))
  }

  parts
}
