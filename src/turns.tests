// Reports work of 1, 2 and 3, and then has the answer.
fn three_steps<E>(report: fn(Int) fails E) -> Text {
  for work in 1..=3 { report(work) }
  "lead"
}

fn finish_if(is_done: Bool, answer: Str) -> Turn<Text> {
  if is_done { :finished(answer) } else { :unfinished }
}

test "the rival is told of the lead's work, until one of them has the answer" {
  (enough, answer, told) = each((2, "rival", 3), (4, "lead", 6))
  var total = 0
  expect race(
    report => three_steps(report),
    work => {
      total += work
      finish_if(work == enough, "rival")
    },
  ) == answer

  expect total == told
}

// A race that's the lead of another, as the solver's is.
fn inner_race<E>(enough: Int, outer_report: fn(Int) fails E) -> Text {
  answer = race(
    report => three_steps(report),
    work => {
      outer_report(work)
      finish_if(work == enough, "rival")
    },
  )

  "inner {answer}"
}

test "a rival's answer ends its own race, and any inside that" {
  (inner, outer, answer) = each((1, 2, "inner rival"), (2, 1, "outer rival"), (4, 4, "inner lead"))
  expect race(report => inner_race(inner, report), work => finish_if(work == outer, "outer rival"))
    == answer
}
