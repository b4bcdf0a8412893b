import ./commentary
import ./fixtures { ms, planted }
import ./race { Race }

fn staged(course: Course, seed: Int = 1) -> Race {
  race.run(planted(course.words(), seed), ms(course.head_start.ms()))
}

fn story(course: Course) -> Text { commentary.tell([], staged(course)) }

test "the lead changes hands on every course" { expect staged(each(Course.all)).leads().size > 1 }

test "the courses do what their summaries say" {
  expect story(:seesaw).count("An ember") >= 2 and story(:seesaw).count("Damp ground") >= 2
  expect story(:embers).contains("An ember")
  expect story(:lake).contains("no farther than the edge of the salt")
  expect not story(:stones).contains("no farther")
}

test "either runner can win the duel" {
  winners = List.filled_by(12, seed => staged(:duel, seed).winner)
  expect winners.has(:wind) and winners.has(:fire)
}
