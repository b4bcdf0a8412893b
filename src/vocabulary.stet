// Splits a description into words, and finds what each one means.
import ./mistakes { Mistake }
import ./steppe { Density, Metres, Moisture, Plant, Stature }

pub table Extent | percent: Int {
  narrow         | 50
  wide           | 200
}

// All that the rules need to know about a word.
pub type Meaning =
  | plant(Plant)
  | grass
  | hollow
  | salt
  | piece  // This is a word like "patch" or "flats", which doesn't say what the ground is.
  | bands
  | banded
  | stature(Stature)
  | density(Density)
  | moisture(Moisture)
  | extent(Extent)
  | metres(Metres)  // This is a number with its unit, as in "30m".
  | number(Metres)  // This is the "30" of "30 m".
  | unit
  | unit_dot  // This is the dot in "m. of", which is no separator.
  | separator
  | then  // This separates too, and no word can wait past it for its ground.
  | word_of
  | word_in
  | word_a
  | filler

pub fn Meaning.is_ground(self) -> Bool { self is :plant(_) | :grass | :hollow | :salt }
pub fn Meaning.is_length(self) -> Bool { self is :extent(_) | :metres(_) | :number(_) }

pub fn Meaning.is_detail(self) -> Bool {
  @is_length() or self is :bands | :banded | :stature(_) | :density(_) | :moisture(_)
}

// The text is only for quoting in a message.
pub data Word { text: Text, meaning: Meaning }

pub fn text_of(words: [Word]) -> Text { words.map(word => word.text).join(" ") }

fn meaning_of(word: Str) -> Meaning? {
  match word {
    "feather" | "feathergrass" | "feather-grass" => :plant(:feather_grass)
    "wormwood" => :plant(:wormwood)
    "reed" | "reeds" | "reedbed" | "reedbeds" => :plant(:reeds)
    "sedge" => :plant(:sedge)
    "grass" | "grasses" => :grass
    "hollow" | "hollows" => :hollow
    "salt" => :salt
    "flat" | "flats" | "bed" | "beds" | "patch" | "stretch" => :piece
    "bands" => :bands
    "banded" => :banded
    "short" | "low" => :stature(:short)
    "tall" | "high" => :stature(:tall)
    "thin" | "sparse" => :density(:thin)
    "thick" | "dense" => :density(:thick)
    "damp" | "wet" | "green" => :moisture(:damp)
    "dry" | "parched" => :moisture(:dry)
    "narrow" | "small" => :extent(:narrow)
    "wide" | "long" => :extent(:wide)
    "m" | "metre" | "metres" | "meter" | "meters" => :unit
    "," | "and" | "with" => :separator
    "then" => :then
    "of" => :word_of
    "in" => :word_in
    "a" => :word_a
    "an" | "the" | "some" | "more" => :filler
    else => none
  }
}

// Reads "30m", or the "30" of "30 m". A number with no unit may be a count, as in "2 hollows", or
// a piece of "1,200 m".
fn read_number(word: Str, next_word: Str) -> Meaning {
  number = word.trim_suffix("m").to_int() else fail Mistake.bad_length(word)
  metres = Metres.of(number) else fail Mistake.bad_length(word)
  if word.ends_with("m") { return :metres(metres) }
  if meaning_of(next_word) != :unit { fail Mistake.bad_length(word) }
  :number(metres)
}

// Checks that a unit has its number, and that metres don't give a height.
fn check_metres(previous: Meaning?, word: Word) {
  follows_number = previous is some(:number(_))
  if word.meaning is :unit and not follows_number { fail Mistake.no_number(word.text) }

  follows_metres = previous is some(:metres(_) | :unit)
  if word.meaning is :stature(:tall) and follows_metres { fail Mistake.height_in_metres(word.text) }
}

// Puts spaces around each comma, so that it's a spelling of its own. A dot stays on its word.
fn spaced_out(description: Str) -> Text {
  description.lower_ascii().replace(";", ",").replace(",", " , ")
}

// "A metre" becomes "1 metre" here, so that no later rule can tell them apart.
fn read_word(spelling: Str, next_word: Str) -> Word {
  is_one = spelling == "a" and next_word is "metre" | "meter"
  text = if is_one { "1" } else { spelling.trim_suffix(".") }
  meaning = if text.bytes.any(byte => byte.is_digit()) {
    read_number(text, next_word)
  } else {
    meaning_of(text) else fail Mistake.unknown_word(spelling)
  }

  Word { text, meaning }
}

// Reads the dot that ends this spelling. It's a full stop, except in "m. of" or "30m. of".
fn read_dot(spelling: Str, next_word: Str) -> Word {
  is_unit_dot = spelling.ends_with("m.") and meaning_of(next_word) == :word_of
  Word { text: ".", meaning: if is_unit_dot { :unit_dot } else { :separator } }
}

// Each comma and each dot is a word of its own.
pub fn read_words(description: Str) -> List<Word> {
  spaced = spaced_out(description)
  spellings = spaced.words().list()
  var words = List<Word>()
  for at, spelling in spellings {
    next_word = spellings.get(at + 1)?.trim_suffix(".") else ""
    word = read_word(spelling, next_word)
    check_metres(words.last()?.meaning, word)
    words.push(word)
    if spelling.ends_with(".") { words.push(read_dot(spelling, next_word)) }
  }

  words
}
