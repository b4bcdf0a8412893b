// The ready-made courses. Each is only a description, so it can be copied and changed.

pub table Course | head_start: Duration | summary: Str {
  seesaw         | 500ms                | "embers steal the lead, and hollows hand it back"
  gallop         | 1s                   | "the fire drums through bands of reeds"
  embers         | 1500ms               | "oily wormwood and tall reeds throw fire ahead"
  lake           | 700ms                | "the fire leads as far as a salt lake, and then it all goes quiet"
  stones         | 1500ms               | "the fire has to jump from one island of grass to the next"
  duel           | 600ms                | "so even that the seed decides it"
  marathon       | 700ms                | "all of the steppe, in forty seconds"
}

pub fn Course.words(self) -> Text {
  match self {
    :seesaw => "30 m of dry feather grass, a narrow hollow, 36 m of dry wormwood, a narrow hollow, "
      + "36 m of dry reeds, a narrow hollow, 8 m of feather grass"
    :gallop => "dry reeds in bands, 12 m of dry wormwood in bands, tall dry reeds in bands, "
      + "12 m of short dry reeds in bands, 12 m of thick tall dry reeds in bands"
    :embers => "12 m of feather grass, 30 m of thick dry wormwood, a hollow, "
      + "48 m of thick tall dry reeds"
    :lake => "dry feather grass, 16 m of dry reeds, 14 m of salt flat, 12 m of wormwood"
    :stones => "20 m of reeds, a salt flat, 12 m of wormwood, a narrow salt flat, "
      + "12 m of tall feather grass, a hollow, 12 m of reeds, a salt flat, 12 m of reeds"
    :duel => "40 m of dry feather grass, a hollow, 20 m of dry wormwood, dry reeds in bands"
    :marathon => "36 m of dry feather grass, a hollow, 40 m of dry wormwood, dry reeds in bands, "
      + "a damp hollow of reeds, 20 m of tall dry reeds, a salt flat, "
      + "30 m of tall dry feather grass, a hollow, dry wormwood"
  }
}

pub fn catalog() -> Text {
  Course.all
    .map(course => {
      "{course.name}: {course.summary}\n  \"{course.words()}\" --head-start {course.head_start}\n"
    })
    .join("\n")
}
