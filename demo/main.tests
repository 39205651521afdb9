import system { FakeStdout }

test "projects follow their most urgent task" {
  var stdout = FakeStdout.new()
  with Console = edit stdout { main() }
  expect stdout.out.utf8_lossy().lines() == [
    "The gate puts Garden first:",
    "  0 - Garden (2 tasks)",
    "  1     Mend the gate, due in 1 day",
    "  2     Plant bulbs",
    "  3 - Taxes (1 task)",
    "  4     File the return, due in 5 days",
    "It's mended, and Garden is collapsed:",
    "  0 - Taxes (1 task)",
    "  1     File the return, due in 5 days",
    "  2 + Garden (1 task)",
    "The bulbs get a deadline and move, which leaves Garden empty:",
    "  0 - Weekend (1 task)",
    "  1     Plant bulbs, due in 2 days",
    "  2 - Taxes (1 task)",
    "  3     File the return, due in 5 days",
    "The return is now at row 3.",
    "Just the tasks that are due within 3 days:",
    "  0 - Weekend (2 tasks)",
    "  1     Plant bulbs, due in 2 days",
    "Their whole projects:",
    "  0 - Weekend (2 tasks)",
    "  1     Plant bulbs, due in 2 days",
    "  2     Wash the car",
  ]
}
