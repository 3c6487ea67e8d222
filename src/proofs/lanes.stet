// The terms and the lemmas that show that a lane has just its team's tasks.
part of lanes

// Whether every task has a lane for its team, and is either outermost there or in a frame.
pub spec fn Outline.is_of(self, tasks: [Task]) -> Bool {
  are_frames(@members, tasks)
    and (every task in tasks {
      any lane in @lanes { lane.team == task.about.team }
    })
    and every lane in @lanes { is_lane(lane, @members, tasks) }
}

spec fn are_frames(members: [List<Size>], tasks: [Task]) -> Bool {
  members.size == tasks.size and every host, framed in members {
    every member in framed { can_host(tasks, host, member) }
  }
}

spec fn is_lane(lane: Lane, members: [List<Size>], tasks: [Task]) -> Bool {
  (every at in lane.outermost { at < tasks.size and tasks[at].about.team == lane.team })
    and every at, task in tasks {
      if task.about.team == lane.team { is_listed(at, lane, members) }
    }
}

spec fn is_listed(task: Size, lane: Lane, members: [List<Size>]) -> Bool {
  lane.outermost.has(task) or any framed in members { framed.has(task) }
}

spec fn can_host(tasks: [Task], host: Int, member: Int) -> Bool {
  0 <= member < host < tasks.size and tasks[host].about.team == tasks[member].about.team
}

// Whether each mark in the blocks belongs in the same lane as one of the `listed` tasks.
spec fn has_only(blocks: [Block], listed: [Size], tasks: [Task], scale: Scale) -> Bool {
  every mark: Mark {
    if copies_in(blocks, mark) > 0 {
      any at in listed {
        at < tasks.size and belongs(mark, tasks, tasks[at].about.team, scale)
      }
    }
  }
}

// Whether the task is `top`, or is in its frame at any depth.
spec fn is_within(task: Size, top: Size, members: [List<Size>]) -> Bool {
  decreases top

  task == top
    or (top < members.size
      and any member in members[top] { member < top and is_within(task, member, members) })
}

// Whether the blocks have each task in the window that's within one of those `listed`.
spec fn has_all(
  blocks: [Block],
  listed: [Size],
  members: [List<Size>],
  tasks: [Task],
  window: Span,
) -> Bool {
  every top in listed {
    every at, task in tasks {
      if is_within(at, top, members) and task.is_in(window) { has_task(blocks, at) }
    }
  }
}

// Following a task's frames outward leads to one of its lane's outermost tasks.
proof fn is_reached(task: Size, lane: Lane, members: [List<Size>], tasks: [Task]) {
  require are_frames(members, tasks), is_lane(lane, members, tasks)
  require task < tasks.size, tasks[task].about.team == lane.team
  decreases tasks.size - task

  claim any top in lane.outermost { is_within(task, top, members) }

  if members.find_where(framed => framed.has(task)) is some(host) {
    is_reached(host, lane, members, tasks)
    if lane.outermost.first_where(each => is_within(host, each, members)) is some(top) {
      member_is_within(task, host, top, members)
    }
  }
}

// A task is within whatever its host is.
proof fn member_is_within(task: Size, host: Size, top: Size, members: [List<Size>]) {
  require task < host < members.size, members[host].has(task), is_within(host, top, members)
  decreases top

  claim is_within(task, top, members)

  if host != top
      and members[top].first_where(each => each < top and is_within(host, each, members))
        is some(inner) {
    member_is_within(task, host, inner, members)
  }
}
