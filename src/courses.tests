import ./commentary
import ./fixtures { raced }

fn story(course: Course) -> Text { commentary.tell([], raced(course)) }

test "the lead changes hands on every course" { expect raced(each(Course.all)).leads().size > 1 }

test "the courses do what their summaries say" {
  expect story(:seesaw).count("An ember") >= 2 and story(:seesaw).count("Damp ground") >= 2
  expect story(:embers).contains("An ember")
  expect story(:lake).contains("no farther than the edge of the salt")
  expect not story(:stones).contains("no farther")
}

test "either runner can win the duel" {
  winners = List.filled_by(12, seed => raced(:duel, seed).winner)
  expect winners.has(:wind) and winners.has(:fire)
}

// Someone who has kept a land and a seed should get the same race from a later version too.
test "a land and a seed go on giving the race that they always have" {
  expect commentary.tell([], raced(:marathon, 2027)).ends_with("""
    The race:
        0.0 s     0 m  The gust sets off.
        0.7 s     0 m  The fire is lit.
        3.3 s    17 m  The flames run the gust down, and it loses its voice.
        7.4 s    37 m  Damp ground stalls the flames, and the hiss bursts out in front.
       20.4 s    99 m  The flames run the gust down, and it loses its voice.
       22.2 s   107 m  Damp ground stalls the flames, and the hiss bursts out in front.
       31.1 s   147 m  An ember leaps 15 m and steals the lead.
       35.8 s   170 m  Damp ground stalls the flames, and the hiss bursts out in front.

    The wind wins at 41.2 s, by 2.9 m.

    """)
}
