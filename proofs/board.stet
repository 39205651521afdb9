// A task board: Text keys, with the most urgent project and task first, and `:last` for those that
// have no deadline.
part of proved

pub data Task { due: Int? }

// A project's soonest deadline, if any of its tasks has one.
pub data Project { due: Int? }

pub type MostUrgentFirst {}

pub MostUrgentFirst is Ranking {
  fn summarize(self, task: Task) -> Project { Project { due: task.due } }

  fn combine(self, first: Project, second: Project) -> Project {
    a = first.due else return second
    b = second.due else return first
    Project { due: min(a, b) }
  }

  fn rank_group(self, project: Project) -> Rank<Int> { urgency(project.due) }
  fn rank_item(self, task: Task) -> Rank<Int> { urgency(task.due) }
}

fn urgency(due: Int?) -> Rank<Int> {
  if due is some(day) { :ascending(day) } else { :last }
}

pub type Board = Groups<Text, Text, MostUrgentFirst>

// Nothing calls this. It makes the proofs cover every filter, as `is_one_of` in proved.stet
// explains.
pub fn store_any_task_test(chosen: Set<Task>) -> fn(Task) -> Bool { is_one_of(_, chosen) }

// Every call returns, whatever is on the board.
pub fn call_board(edit board: Board, call: Call<Text, Text, MostUrgentFirst>) fails Refused {
  claim never panics except ["deep recursion"]
  claim terminates

  make_call(edit board, call)
}

pub proof fn board_rows_round_trip(board: Board, key: RowKey<Text, Text>, row: Int) {
  claim key_round_trips(board, key) and row_round_trips(board, row)
}

// Any deadline is sooner than none.
spec fn is_sooner(first: Int?, second: Int?) -> Bool {
  first is some(a) and if second is some(b) { a < b }
}

// A project is due when one of the tasks that are still in it is, and has none that's due sooner.
pub proof fn summary_is_of_most_urgent_task(board: Board, name: Text) {
  require board.member_keys(name) returns _
  claim if board.summary(name) is some(project) {
    (any title: Text { is_due_at(board, name, title, project.due) }) and every title: Text {
      if board.group_of(title) == name and board.get(title) is some(task) {
        not is_sooner(task.due, project.due)
      }
    }
  }

  groups.summary_is_current(board, name)
  titles = board.member_keys(name)
  parts = board.summaries_of(titles)
  combined_is_soonest(board, parts)
  prove every i, title in titles { is_due_at(board, name, title, parts[i].due) }
}

spec fn is_due_at(board: Board, name: Text, title: Text, due: Int?) -> Bool {
  board.group_of(title) == name and board.get(title) is some(task) and task.due == due
}

proof fn combined_is_soonest(board: Board, parts: [Project]) {
  claim if board.combined(parts) is some(whole) {
    (every part in parts { not is_sooner(part.due, whole.due) })
      and any part in parts { part.due == whole.due }
  }

  if parts.size > 0 { combined_is_soonest(board, parts[..parts.size - 1]) }
}

// No project is above a more urgent one, and ties go to the lower name. Like the next one, this
// doesn't use the package's own comparison.
pub proof fn most_urgent_project_is_first(board: Board, i: Int, j: Int) {
  spec names = board.group_keys()

  require 0 <= i < j < names.size

  claim board.summary(names[i]) is some(upper)
    and board.summary(names[j]) is some(lower)
    and (is_sooner(upper.due, lower.due) or (upper.due == lower.due and names[i] < names[j]))
}

pub proof fn most_urgent_task_is_first(board: Board, name: Text, i: Int, j: Int) {
  spec titles = board.member_keys(name)

  require 0 <= i < j < titles.size

  claim board.get(titles[i]) is some(upper)
    and board.get(titles[j]) is some(lower)
    and (is_sooner(upper.due, lower.due) or (upper.due == lower.due and titles[i] < titles[j]))
}

pub fn board_filter_loses_nothing(
  board: Board,
  call: Call<Text, Text, MostUrgentFirst>,
) -> ProofOnly<Bool> {
  claim result

  filter_leaves_no_trace(board, call)
}

pub proof fn board_rows_follow_filter(board: Board, group: Text) {
  claim board.shows_groups_in_order() and board.shows_members_in_order(group)

  groups.shown_groups_are_in_order(board)
  groups.shown_keys_are_in_order(board, group)
}

// A shown project is placed by a task that it shows, or would if it were expanded, and none of
// those is due sooner.
pub proof fn project_is_placed_by_most_urgent_kept(board: Board, name: Text) {
  claim if board.placing_summary(name) is some(project) {
    (any title: Text {
      board.is_kept(title) and is_due_at(board, name, title, project.due)
    })
      and every title: Text {
        if board.is_kept(title)
            and board.group_of(title) == name
            and board.get(title) is some(task) {
          not is_sooner(task.due, project.due)
        }
      }
  }

  groups.placing_summary_is_current(board, name)
  groups.shown_keys_are_in_order(board, name)
  titles = board.shown_keys(name)
  parts = board.summaries_of(titles)
  combined_is_soonest(board, parts)
  prove every i, title in titles {
    board.is_kept(title) and is_due_at(board, name, title, parts[i].due)
  }
}

pub proof fn board_drops_just_lone_headers(board: Board, group: Text, key: Text) {
  claim has_company(board, group, key) and member_stands_in(board, group, key)

  only_lone_headers_are_dropped(board, group, key)
}
