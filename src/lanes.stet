// Groups a plan's tasks by team, and within a team under their summaries.
import ./marks { Scale }
import ./packing { Block }
import ./plan { Plan }

// Each frame takes a row of every page that it's on, so deeper summaries go without one.
pub const max_nested_frames = 5

// `tasks` has all of the team's tasks, and `outermost` those that aren't in a summary's frame.
pub data Lane { team: Text, tasks: List<Size> = [], outermost: List<Size> = [] }

// `members` has, for each task of the plan, the tasks in its frame. `notes` names the summary of
// each task whose frame doesn't show it.
pub type Outline { pub readonly lanes: List<Lane>, members: List<List<Size>>, notes: List<Text> }

// Lanes are in the order in which the file first has a task of theirs.
pub fn Outline.new(plan: Plan) -> Outline {
  tasks = plan.tasks
  var hosts = List<Size?>.filled(tasks.size, none), depths = List.filled(tasks.size, 0)
  var notes = List.filled(tasks.size, Text())
  for at, summary in reverse tasks {
    for child in summary.children {
      if tasks[child].about.team == summary.about.team {
        depths[child] = depths[at] + 1
        hosts[child] = if depths[at] < max_nested_frames { at } else { hosts[at] }
      }

      if hosts[child] != at { notes[child] = "in {summary.about.name}" }
    }
  }

  var lanes = Map<Text, Lane>(), members = List.filled(tasks.size, List<Size>())
  for at in List.filled_by(tasks.size, at => Size(at)).sorted_by(at => tasks[at].about.line) {
    team = tasks[at].about.team
    edit lane = lanes.get_or_insert(team, Lane { team })
    lane.tasks.push(at)
    if hosts[at] is some(host) { members[host].push(at) } else { lane.outermost.push(at) }
  }

  Outline { lanes: lanes.values(), members, notes }
}

// Returns those of `tasks` that are in the window, with their members, in blocks of at most
// `max_rows` that are ready to pack. A family that's taller is divided, and each part is headed by
// the summary.
pub fn Outline.blocks(self, plan: Plan, tasks: [Size], scale: Scale, max_rows: Int) -> List<Block> {
  var blocks = List<Block>()
  for at in tasks {
    mark = marks.mark(at, plan.tasks[at], @notes[at], scale) else continue
    var waiting = @blocks(plan, @members[at], scale, max_rows - 1)
    if waiting.is_empty() { blocks.push(Block.of(mark)) }
    while not waiting.is_empty() {
      members = packing.fill(edit waiting, max_rows - 1) else panic("a page has a row per frame")
      blocks.push(packing.family(mark, members))
    }
  }

  packing.sort_for_packing(edit blocks)
  blocks
}
