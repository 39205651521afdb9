// A program that uses the package: a task board, whose projects are sorted by their most urgent
// task.
import groups { Groups, Rank, Ranking }

data Task { days_left: Int? }
data Workload { soonest: Int?, task_count: Int }

type MostUrgentFirst {}

MostUrgentFirst is Ranking {
  fn summarize(self, task: Task) -> Workload { Workload { soonest: task.days_left, task_count: 1 } }

  fn combine(self, first: Workload, second: Workload) -> Workload {
    // Summaries are combined in the order of the tasks, so the first deadline is the soonest.
    Workload {
      soonest: first.soonest else second.soonest,
      task_count: first.task_count + second.task_count,
    }
  }

  fn rank_group(self, workload: Workload) -> Rank<Int> { urgency(workload.soonest) }
  fn rank_item(self, task: Task) -> Rank<Int> { urgency(task.days_left) }
}

fn urgency(days_left: Int?) -> Rank<Int> {
  if days_left is some(days) { :ascending(days) } else { :last }
}

fn is_due_within(task: Task, days: Int) -> Bool { task.days_left is some(left) and left <= days }

// A task's key is its title, and a project's is its name.
type Board = Groups<Text, Text, MostUrgentFirst>

fn project_line(board: Board, project: Text) -> Text {
  workload = board.summary(project) else panic("a project that has a row has tasks")
  marker = if board.is_expanded(project) == true { "-" } else { "+" }
  "{marker} {project} ({workload.task_count.with_noun("task", "tasks")})"
}

fn task_line(board: Board, title: Text) -> Text {
  task = board.get(title) else panic("a task that has a row exists")
  days = task.days_left else return "    {title}"
  "    {title}, due in {days.with_noun("day", "days")}"
}

fn show(board: Board, caption: Str) {
  Console.print(caption)
  for row, key in board.keys_between(0, board.row_count()) {
    line = match key {
      :group(project) => project_line(board, project)
      :item(title) => task_line(board, title)
    }

    Console.print("  {row} {line}")
  }
}

fn main() {
  var board = Board.new(MostUrgentFirst {})
  board.put("Plant bulbs", "Garden", Task { days_left: none })
  board.put("Mend the gate", "Garden", Task { days_left: 1 })
  board.put("File the return", "Taxes", Task { days_left: 5 })
  show(board, "The gate puts Garden first:")

  _ = board.remove("Mend the gate")
  _ = board.set_expanded("Garden", false)
  show(board, "It's mended, and Garden is collapsed:")

  _ = board.update("Plant bulbs", task => task.days_left = 2)
  _ = board.move("Plant bulbs", "Weekend")
  show(board, "The bulbs get a deadline and move, which leaves Garden empty:")

  if board.row_of(:item("File the return")) is some(row) {
    Console.print("The return is now at row {row}.")
  }

  board.put("Wash the car", "Weekend", Task { days_left: none })
  board.set_filter(is_due_within(_, 3), :matching_members)
  show(board, "Just the tasks that are due within 3 days:")

  board.set_filter(is_due_within(_, 3), :whole_groups)
  show(board, "Their whole projects:")
}
