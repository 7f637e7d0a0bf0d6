import ./playing { last_reply, review_after }
import ./session { Session }

// The first job is given up after two moves, and the second is left without any.
const two_jobs: [Str] = ["hint", "rock", "off C", "give up", "next", "hint", "next"]

// In a review

test "the totals have each job that had a move, even if it was given up or left" {
  expect review_after(5, :easy, two_jobs) == """
    Figures are parts taken off, so less is better.
    Move   Choice  Luck  Forecast
    start                    1.83
    This job: par 1.83, choices 0.00, luck 0.00, 0 hinted.
    So far, 1 job: par 1.57, choices 0.00, luck +0.10, 1 hinted.
    """
  expect review_after(5, :easy, two_jobs + ["off C", "hint", "next medium", "tilt"]) == """
    Figures are parts taken off, so less is better.
    Move   Choice   Luck  Forecast
    start                     3.33
    tilt     0.00  +0.22      3.55
    This job: par 3.33, choices 0.00, luck +0.22, 0 hinted.
    So far, 3 jobs: par 6.73, choices +0.50, luck +0.32, 1 hinted.
    """
}

test "a finished job counts once, and one with only refused moves doesn't" {
  lines = ["off B", "rock", "fit E1", "close", "review", "next", "on A", "close", "give up", "next"]
  expect review_after(5, :easy, lines)
    .ends_with("\nSo far, 1 job: par 1.57, choices +0.14, luck -0.71, 0 hinted.")
}

// In the debrief

test "a finished job's debrief has the summary" {
  debrief = last_reply(Session.new(5, :easy), ["off B", "rock", "fit E1", each("close", "on B")])
  expect debrief.ends_with("""
    You beat the mechanic by 1 part. Your hunch paid off!

    This job: par 1.57, choices +0.14, luck -0.71, 0 hinted.
    Type review to see each move.

    Type next for another job, or quit.
    """)
}

test "giving up shows the summary too, with the totals" {
  lines = two_jobs + ["off C", "hint", "next medium", "tilt", "give up"]
  expect last_reply(Session.new(5, :easy), lines).ends_with("""
    Knowing the answer          2  6:20

    This job: par 3.33, choices 0.00, luck +0.22, 0 hinted.
    So far, 3 jobs: par 6.73, choices +0.50, luck +0.32, 1 hinted.
    Type review to see each move.

    Type next for another job, or quit.
    """)
}
