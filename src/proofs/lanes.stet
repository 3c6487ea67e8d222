// The terms and the lemma that show that a lane has just its team's tasks.
part of lanes

// Whether every task has a lane for its team, and is either outermost there or in a frame.
pub spec fn Outline.is_of(self, tasks: [Task]) -> Bool {
  are_frames(@members, tasks)
    and (every task in tasks {
      any lane in @lanes { lane.team == task.about.team }
    })
    and every lane in @lanes { is_lane(lane, @members, tasks) }
}

spec fn are_frames(members: [List<Size>], tasks: [Task]) -> Bool {
  members.size == tasks.size and every host, framed in members {
    every member in framed { can_host(tasks, host, member) }
  }
}

spec fn is_lane(lane: Lane, members: [List<Size>], tasks: [Task]) -> Bool {
  (every at in lane.outermost { at < tasks.size and tasks[at].about.team == lane.team })
    and every at, task in tasks {
      if task.about.team == lane.team { is_listed(at, lane, members) }
    }
}

spec fn is_listed(task: Size, lane: Lane, members: [List<Size>]) -> Bool {
  lane.outermost.has(task) or any framed in members { framed.has(task) }
}

// A frame is only drawn on the pages that its summary is on, so that has to span its members.
spec fn can_host(tasks: [Task], host: Int, member: Int) -> Bool {
  0 <= member < host < tasks.size
    and tasks[host].about.team == tasks[member].about.team
    and tasks[host].first_midnight() <= tasks[member].first_midnight()
    and tasks[member].last_midnight() <= tasks[host].last_midnight()
}

// Whether each mark in the blocks belongs in the same lane as one of the `listed` tasks.
spec fn has_only(blocks: [Block], listed: [Size], tasks: [Task], scale: Scale) -> Bool {
  every mark: Mark {
    if copies_in(blocks, mark) > 0 {
      any at in listed {
        at < tasks.size and belongs(mark, tasks, tasks[at].about.team, scale)
      }
    }
  }
}

// Whether the blocks have each of the `listed` tasks that's in the window.
spec fn has_all(blocks: [Block], listed: [Size], tasks: [Task], window: Span) -> Bool {
  every at in listed {
    if at < tasks.size and tasks[at].is_in(window) { has_task(blocks, at) }
  }
}

// Whether each summary in the blocks has its members there too.
spec fn has_members(blocks: [Block], members: [List<Size>], tasks: [Task], window: Span) -> Bool {
  every host, framed in members {
    if has_task(blocks, host) { has_all(blocks, framed, tasks, window) }
  }
}

// Following a task's frames outward leads to one of its lane's outermost tasks.
proof fn is_reached(
  task: Size,
  lane: Lane,
  members: [List<Size>],
  tasks: [Task],
  window: Span,
  blocks: [Block],
) {
  require are_frames(members, tasks), is_lane(lane, members, tasks)
  require has_all(blocks, lane.outermost, tasks, window),
    has_members(blocks, members, tasks, window)
  require task < tasks.size, tasks[task].about.team == lane.team, tasks[task].is_in(window)
  decreases tasks.size - task

  claim has_task(blocks, task)

  if members.find_where(framed => framed.has(task)) is some(host) {
    is_reached(host, lane, members, tasks, window, blocks)
  }
}
