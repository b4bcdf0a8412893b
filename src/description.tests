import ./fixtures { Plots, patches_of }

fn labels(patches: [Patch]) -> Text { patches.map(patch => patch.label()).join(", ") }
fn understood(description: Str) -> Text { labels(parse(description)) }

type Reading = accepted(List<Patch>) | refused(Mistake)

fn reading(description: Str) -> Reading {
  patches = parse(description) catch mistake { return :refused(mistake) }
  :accepted(patches)
}

const comma_advice = "put a comma between two patches"

// Checks that the description is refused with a message that has `hint`. The advice about a comma
// begins a sentence in some messages, and not in others.
fn expect_message(description: Str, hint: Str) {
  expect reading(description) is :refused(mistake)
    and mistake.message().replace("Put", "put").contains(hint)
}

test "the spec's own words are a description" {
  expect understood("feather grass, wormwood, reed beds and salt flats")
    == "24 m of feather grass, 24 m of wormwood, 24 m of reeds, 6 m of salt flat"
}

test "adjectives and lengths go with their own patch" {
  expect understood("Tall, dry reeds; then 9m of thin grass.")
    == "24 m of tall dry reeds, 9 m of thin feather grass"
  expect understood("a wide salt flat, narrow wormwood") == "12 m of salt flat, 12 m of wormwood"
}

test "a full stop ends a patch" {
  expect understood("Dry feather grass. A hollow.")
    == "24 m of dry feather grass, 6 m of damp sedge"
  expect understood("Reeds 30 m. Wormwood 9m. Salt.")
    == "30 m of reeds, 9 m of wormwood, 6 m of salt flat"
  expect understood("30 m. of reeds") == "30 m of reeds"
}

test "other words for the same thing mean the same" {
  expect understood("small low sparse wet feathergrass with long high dense parched reedbeds")
    == "12 m of short thin damp feather grass, 48 m of tall thick dry reeds"
  expect understood("green grasses") == "24 m of damp feather grass"
}

test "a hollow is damp sedge unless it's said not to be" {
  expect understood("a hollow") == "6 m of damp sedge"
  expect understood("a dry hollow of reeds") == "6 m of dry reeds"
}

test "bands can be asked for before or after the plant" {
  expect understood(each("reeds in bands", "bands of reeds", "banded reeds"))
    == "24 m of reeds in bands"
}

test "mistakes are refused" {
  expect parse(each("", " , and then")) fails :empty
  expect parse("tall cactus") fails :unknown_word("cactus")
  expect parse("reeds wormwood") fails :clash("wormwood")
  expect parse("tall short reeds") fails :clash("short")
  expect parse("reeds, tall") fails :stray("tall")
  expect parse(each("tall", "reeds, then tall")) fails :unfinished("tall")
  expect parse(each("tall salt", "salt reeds", "salt in bands")) fails :growth_on_salt
}

test "a message about how to word a patch ends with a wording that works" {
  mistake = each(
    Mistake.no_number("m"),
    Mistake.height_in_metres("tall"),
    Mistake.stray("tall"),
    Mistake.unnamed_piece("flats"),
    Mistake.band_width,
    Mistake.unfinished("some more"),
  )
  (_, some(example)) = mistake.message().cut_text("as in ") else panic("there's an example")
  expect parse(example.trim_chars("\"")) succeeds
}

test "the message for a stray word begins with it, and shows where such words go" (word: Text) {
  message = Mistake.stray(word).message()
  expect message.starts_with("\"{word}\"") and message.contains("as in \"tall dry reeds in bands\"")
}

test "words that could go with either of two patches are refused" {
  expect parse("reeds with bands, wormwood") fails :stray("bands")
  expect parse("feather grass, 30 m long, a hollow, reeds") fails :stray("30")
  expect parse("reeds, tall and dry, then a hollow") fails :stray("tall")
  expect parse("a hollow 10 m. wide, reeds") fails :stray("wide")
}

test "words go to the next patch at the start, or after \"then\"" {
  expect understood("Tall, dry reeds, then thin, dry wormwood, 10 m. of dry reeds in bands")
    == "24 m of tall dry reeds, 24 m of thin dry wormwood, 10 m of dry reeds in bands"
  expect understood("reeds, {each("30 m.", "30m.", "30 M.\n")} of wormwood")
    == "24 m of reeds, 30 m of wormwood"
}

test "the first stray word is quoted, even if it also clashes" {
  expect parse("reeds, tall{each(" short,", ", short", ", dry,")} salt") fails :stray("tall")
}

test "a \"then\" counts only until the next patch" {
  expect parse("reeds then sedge, tall, wormwood") fails :stray("tall")
}

test "words that set nothing need their ground too" {
  words = each("some more, then reeds", "reeds, some more, and then salt", "reeds and some more.")
  expect_message(words, "\"some more\" names no ground")
  expect understood("tall, dry reeds, and then thin, dry wormwood, some more, salt, and then")
    == "24 m of tall dry reeds, 24 m of thin dry wormwood, 6 m of salt flat"
}

test "the dot in \"m. of\" is refused where it could split a patch" {
  expect parse(each("reeds 30 m. of wormwood", "a hollow of 10m. of reeds")) fails :unclear_dot
  expect parse("reeds 30 m. of bands, wormwood") fails :unclear_dot
  expect understood("reeds 30 m. of, wormwood") == "30 m of reeds, 24 m of wormwood"
}

test "a patch names its ground only once" {
  expect_message(each("dry feather grass a hollow", "dry feather grass\na hollow"), comma_advice)
  expect_message(each("tall reeds dry reeds", "grass wormwood"), comma_advice)
  expect parse("a hollow of reed grass in a hollow") fails :second_ground("hollow")
  expect parse("reeds in a hollow of reeds") fails :second_ground("reeds")
}

test "a patch with several mistakes is asked for its comma first, and then about its bands" {
  expect parse("reeds in bands 9 m. of wormwood") fails :unclear_dot
  expect parse("reeds in bands 9 m of wormwood") fails :clash("wormwood")
  expect parse("reeds in bands 9 m of salt") fails :growth_on_salt
  expect parse("reeds in bands 9 m of hollow") fails :second_ground("hollow")
  expect parse("30 m of reeds in bands 9 m") fails :band_width
}

test "a length is whole metres, and the race has to fit in a WAV file" {
  length = each("0", "-5", "2.5", "3km", "80001", "99999999999999999999")
  expect parse("{length} m of reeds") fails :bad_length(_)
  expect understood("80000 m of reeds") == "80000 m of reeds"
  expect parse("80000 m of reeds, 1 m of salt") fails :too_long
}

test "a count, or a piece of a longer number, isn't taken for a length" {
  expect parse(each("reeds, 2 hollows", "3 bands of reeds")) fails :bad_length(_)
  expect parse(each("reeds 1,200 m, wormwood", "1,001 m of reeds")) fails :bad_length("1")
}

test "a patch's label reads back as that patch" (patch: Patch) {
  expect parse(patch.label()) == [patch]
}

test "no patch is lost or changed, whatever is put between them" (plots: Plots) {
  patches = patches_of(plots)
  between = each(",", ", ", "; ", ". ", ".\n", " and ", " with ", ", then ", ". Then ")
  expect parse(patches.map(patch => patch.label()).join(between)) == patches
}

test "a word that's set apart joins the next patch only if it can't mean the one before" (
  plots: Plots,
  place: u8,
) {
  set_time_limit(120s)
  patches = patches_of(plots)
  at = Int(place) % (patches.size + 1)
  word = each("tall", "sparse", "dry", "bands", "long", "9m")
  before = each(", ", "; ", ". ", " and ", " with ", " then ", ", then ", ". Then, ", ", and a ")
  after = each(", ", ". ", " and ", " then ", ", thin and ")

  description = "{labels(patches[..at])}{if at > 0 { before } else { "" }}{word}{after}reeds, "
    + labels(patches[at..])
  points_ahead = at == 0 or before.lower_ascii().contains("then")
  if points_ahead and after == " then " {
    expect_message(description, "\"{word}\" names no ground")
  } else if points_ahead {
    meant = parse("{word} {if after.contains("thin") { "thin" } else { "" }} reeds")
    expect parse(description) == patches[..at] + meant + patches[at..]
  } else {
    expect reading(description) == :refused(:stray(word))
  }
}

const plants: List<Text> = ["feather grass", "feather", "grass", "reed grass", "reed beds", "sedge"]

test "two patches with no comma between them are refused, however they're worded" {
  grounds = plants + ["hollow", "salt flat", "hollow of wormwood", "wormwood in a hollow"]
  first = each(grounds)
  second = each(grounds)
  for ending in ["", " in bands", " 9 m"] {
    for opening in ["", "a ", "dry ", "9 m of ", "9 m. of "] {
      // "Grass" straight after a plant is part of its name.
      is_one_name = ["feather", "sedge", "hollow of wormwood"].has("{first}{ending}")
        and "{opening}{second}" == "grass"
      description = "{first}{ending} {opening}{second}"
      if is_one_name {
        expect parse(description) succeeds
      } else {
        expect_message(description, comma_advice)
      }
    }
  }
}

fn expect_shared_if(is_shared: Bool, description: Str, plant: Str) {
  if is_shared {
    expect parse(description) == parse("6 m of damp {plant}")
  } else {
    expect_message(description, comma_advice)
  }
}

test "a hollow and a plant share a patch only by \"hollow of\" or \"in a\"" {
  plant = each(plants)
  links = ["", "of ", "in ", "a ", "an ", "the ", "damp "]
  for first in links {
    for second in links {
      for third in links {
        between = " {first}{second}{third}"
        expect_shared_if(between.starts_with(" of "), "hollow{between}{plant}", plant)
        expect_shared_if(between.contains(" in a "), "{plant}{between}hollow", plant)
      }
    }
  }
}

test "a number is a length only if metres come straight after it" (patch: Patch, place: u8) {
  // The label's own "30 m of" is left out, and the number is put anywhere among the other words.
  words = patch.label().words().map(word => "{word}")[3..]
  at = Int(place) % (words.size + 1)
  around = (words[..at].join(" "), words[at..].join(" "))

  unit = each("m", " m", " metre", " metres", " meter", " Meters")
  description = "{around.0} {patch.metres}{unit} {around.1}"
  if around.1.starts_with("grass") {
    expect parse(description) fails :second_ground("grass")  // It's been parted from "feather".
  } else if around.1 == "bands" or around.0.ends_with("bands") {
    expect parse(description) fails :band_width
  } else if around.1.starts_with("tall") {
    expect parse(description) fails :height_in_metres("tall")
  } else {
    expect parse(description) == [patch]
  }

  no_unit = each("", ",", ".", ",500 m", " 500 m", " of m")
  expect parse("{around.0} {patch.metres}{no_unit} {around.1}") fails :bad_length(_)
}

test "each word for a piece of land is a patch of the race, or else is refused" (
  plots: Plots,
  place: u8,
) {
  set_time_limit(120s)
  patches = patches_of(plots)
  at = Int(place) % (patches.size + 1)
  left = "{labels(patches[..at])}{each(", ", ". ", " with ", ", then ")}".trim_prefix(".")
  right = "{each(", ", "; ", " and ", " then ")}{labels(patches[at..])}"
  for noun in ["flat", "flats", "bed", "beds", "patch", "stretch"] {
    for opening in ["", "a damp ", "some more ", "9 m of "] {
      expect_message("{left}{opening}{noun}{right}", "\"{noun}\"")

      meant = patches[..at] + parse("{opening}sedge") + patches[at..]
      expect parse("{left}{opening}sedge {noun}{right}") == meant
      expect parse("{left}{opening}{noun} of sedge{right}") == meant
    }
  }
}

test "a patch in bands takes a length that's said of its ground, and none that's said of the bands" {
  length = each("2 m", "2m", "2 metres wide", "narrow", "small", "wide", "long")
  ground = each("reeds", "dry feather grass", "a hollow of wormwood")
  for neighbor in ["", "wide salt, then ", "sedge in bands, then "] {
    of_the_ground: List<Text> = [
      "{length} of {ground} in bands",
      "{length} {ground} in bands",
      "{ground} {length} in bands",
      "{length} of bands of {ground}",
      "{length}, {ground} in bands",
      "{length} in bands, {ground}",
      "{length} banded {ground}",
      "banded {ground} {length}",
    ]
    for words in of_the_ground {
      meant = parse("{neighbor}{length} of banded {ground}, 9 m of salt")
      expect parse("{neighbor}{words}, 9 m of salt") == meant
    }

    of_the_bands: List<Text> = [
      "{ground} in {length} bands",
      "{ground} in {length} thin bands",
      "{ground} in bands {length}",
      "{ground} in bands of {length}",
      "{length} bands of {ground}",
      "bands of {length} {ground}",
      "{length}, bands of {ground}",
      "{length} bands, {ground}",
      "in bands, {length} of {ground}",
    ]
    for words in of_the_bands {
      // It's no help to give the patch a length as well, or to say "in bands" again.
      for patch in [words, "30 m of {words}", "wide in {words}", "{words} in bands"] {
        expect_message("{neighbor}{patch}, 9 m of salt", "the width of bands can't be set")
      }
    }
  }
}

test "a patch takes metres that say how long it is, and none that say how tall" {
  metres = each("3m", "3 m", "3 metre", "3 Metres", "3 meter", "3 meters\n")
  tall = each("tall", "high")
  for around in ["reeds _", "_ reeds", "_, dry reeds", "a hollow of _ sedge", "reeds _ in bands"] {
    for neighbor in ["", "salt, then "] {
      for rest in ["", "30 m of ", "wide ", "short "] {
        words = around.replace("_", "{metres} {tall}")
        expect_message("{neighbor}{rest}{words}", "\"{tall}\" follows metres")
      }

      for link in ["of", "long", "wide", "dry"] {
        words = around.replace("_", "{metres} {link} {tall}")
        expect understood("{neighbor}{words}").contains("3 m of tall ")
      }
    }
  }

  for between in [", ", ". ", "; ", " and ", " with ", " then "] {
    expect understood("reeds {metres.trim()}{between}{tall} wormwood")
      == "3 m of reeds, 24 m of tall wormwood"
  }
}

// Returns every way to put up to `limit` of the words in a row.
fn wordings(words: [Text], limit: Int) -> List<Text> {
  if limit == 0 { return [""] }
  var found: List<Text> = [""]
  for rest in wordings(words, limit - 1) {
    for word in words { found.push("{word} {rest}") }
  }

  found
}

test "no word is carried past a \"then\", or dropped there or at the end" {
  first = each("", "sedge, ", "sedge, then ")
  then = each("then", ", and then,")
  for words in wordings(["reeds", "tall", "9 m", "some more", "the", ",", "and"], 4) {
    alone = reading("{first}{words}")
    followed = reading("{first}{words} {then} a hollow")
    clauses = "{first}{words}".replace("and", ",").replace("then", ",")
    last = clauses.split(',').list().last_where(clause => not clause.is_blank()) else continue
    if not last.contains("reeds") and not last.contains("sedge") { expect alone is :refused(_) }
    expect match alone {
      :accepted(patches) => followed == :accepted(patches + parse("a hollow"))
      :refused(_) => followed is :refused(_)
    }
  }
}

test "each word for metres gives its patch a length, or else is refused" {
  unit = each("m", "metre", "metres", "meter", "meters")
  is_singular = unit is "metre" | "meter"
  around = each("_ of reeds", "reeds _", "reeds _.", "salt, then _, reeds")
  for opening in wordings(["a", "a,", "a.", "an", "some", "wide", "7m", "7 m"], 2) {
    if is_singular and opening.ends_with("a ") { continue }  // "A metre" is a length.
    expect_message(around.replace("_", "{opening}{unit}"), "\"{unit}\" has no number")
  }

  expect_message(around.replace("_", "7. {unit}"), "\"{unit}\" has no number")
  expect understood(around.replace("_", "7 {unit}")).ends_with("7 m of reeds")
  if is_singular {
    expect understood(around.replace("_", "A\n{unit}")).ends_with("1 m of reeds")
  }
}

test "\"a metre\" is read or refused just as \"1 metre\" is, among any words" {
  unit = each("metre", "meter", "metre.")
  after = each(wordings(["of", "reeds", "hollow", "bands", "tall", ",", "then"], 2))
  for before in wordings(["reeds", "in", "a", "bands", "2 m", ",", "then"], 2) {
    expect reading("{before}a {unit} {after}") == reading("{before}1 {unit} {after}")
  }
}

test "any text is read or refused" (text: Text) {
  _ = parse(text) catch _ { return }
}
