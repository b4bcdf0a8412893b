// Reads a description such as "dry feather grass, a damp hollow, then 30 m of tall reeds".
import ./mistakes { Mistake }
import ./steppe { Density, Ground, Growth, Metres, Moisture, Patch, Plant, Stature, max_metres }
import ./vocabulary { Extent, Word }

// What has been said of one patch so far.
data Phrase {
  plant: Plant? = none,
  says_grass: Bool = false,
  is_hollow: Bool = false,
  is_salt: Bool = false,
  is_banded: Bool = false,
  stature: Stature? = none,
  density: Density? = none,
  moisture: Moisture? = none,
  extent: Extent? = none,
  metres: Metres? = none,
}

fn set_once<T: Equal + Plain>(edit slot: T?, value: T, word: Str) {
  if slot is some(earlier) and earlier != value { fail Mistake.clash(word) }
  slot = value
}

fn Phrase.add(edit self, word: Word) {
  match word.meaning {
    :plant(plant) => set_once(edit @plant, plant, word.text)
    :grass => @says_grass = true
    :hollow => @is_hollow = true
    :salt => @is_salt = true
    :bands | :banded => @is_banded = true
    :stature(stature) => set_once(edit @stature, stature, word.text)
    :density(density) => set_once(edit @density, density, word.text)
    :moisture(moisture) => set_once(edit @moisture, moisture, word.text)
    :extent(extent) => set_once(edit @extent, extent, word.text)
    :metres(metres) | :number(metres) => set_once(edit @metres, metres, word.text)
    :piece | :unit | :unit_dot | :separator | :then | :word_of | :word_in | :word_a | :filler => {}
  }
}

fn Phrase.ground(self) -> Ground {
  if @is_salt {
    names_growth = @plant is not none or @says_grass or @is_hollow or @is_banded
    if names_growth or @stature is not none or @density is not none { fail Mistake.growth_on_salt }
    return :salt
  }

  :grown(Growth {
    plant: @plant else if @says_grass { :feather_grass } else { :sedge },
    stature: @stature else :usual,
    density: @density else :usual,
    moisture: @moisture else if @is_hollow { :damp } else { :usual },
    is_banded: @is_banded,
  })
}

fn Phrase.patch(self) -> Patch {
  usual_metres = if @is_salt or @is_hollow { 6 } else { 24 }
  percent = @extent?.percent else 100
  Patch { metres: @metres else (usual_metres * percent / 100), ground: @ground() }
}

// Fails if two of the words clash, or if they have something grow on salt.
fn patch_of(words: [Word]) -> Patch {
  var phrase = Phrase {}
  for word in words { phrase.add(word) }
  phrase.patch()
}

// A clause is the words between two separators.
fn names_ground(clause: [Word]) -> Bool { clause.any(word => word.meaning.is_ground()) }

// In "a hollow of 10 m. of reeds", the dot decides whether there's one patch or two.
fn has_unclear_dot(words: [Word]) -> Bool {
  ground = words.find_where(word => word.meaning.is_ground()) else return false
  dot = words[ground..].find_where(word => word.meaning is :unit_dot) else return false
  words[ground + dot..].any(word => word.meaning.is_ground() or word.meaning.is_detail())
}

fn says_in_a(words: [Word]) -> Bool {
  for at in 1..words.size {
    if words[at - 1].meaning is :word_in and words[at].meaning is :word_a { return true }
  }

  false
}

// Whether the words from one naming to the next are like "hollow of reeds" or "reeds in a hollow".
fn is_planted_hollow(span: [Word]) -> Bool {
  match (span[0].meaning, span[span.size - 1].meaning) {
    (:hollow, :plant(_) | :grass) => span[1].meaning is :word_of
    (:plant(_) | :grass, :hollow) => says_in_a(span)
    else => false
  }
}

// Returns the word that names a second piece of ground, if there is one.
fn second_ground(words: [Word]) -> Text? {
  var namings = List<Int>()
  for at, word in words {
    ends_a_name = word.meaning is :grass and at > 0 and words[at - 1].meaning is :plant(_)
    if word.meaning.is_ground() and not ends_a_name { namings.push(at) }
  }

  [first, second, ..] = namings else return none
  extra = if is_planted_hollow(words[first..=second]) { try namings.get(2) } else { second }
  words[extra].text
}

// Whether a length could be that of the bands, as in "narrow bands of reeds". It's only the patch's
// if it comes first, and "of" or "in" parts it from "bands".
fn gives_band_width(words: [Word]) -> Bool {
  bands = words.find_where(word => word.meaning is :bands) else return false
  link = words[..bands].find_last_where(word => word.meaning is :word_of | :word_in) else 0
  words[link..].any(word => word.meaning.is_length())
}

// Returns the mistake in words that name a second ground. A clash, or growth on salt, comes before
// the naming itself. Each asks for the same comma, and says more about why.
fn missing_comma(words: [Word], second_naming: Str) -> Mistake {
  _ = patch_of(words) catch mistake { return mistake }
  :second_ground(second_naming)
}

// Takes all of a patch's words, including any that waited for it. Whether they're one patch is
// settled first, since a dot may have been meant to end it, or a comma may be missing. Until then,
// a length after "bands" could be the next patch's. The bands come before any clash, since a width
// for them would clash with the patch's length, and a comma wouldn't mend that.
fn read_patch(words: [Word]) -> Patch {
  if has_unclear_dot(words) { fail Mistake.unclear_dot }
  if second_ground(words) is some(naming) { fail missing_comma(words, naming) }
  if gives_band_width(words) { fail Mistake.band_width }
  patch_of(words)
}

// Checks that a clause which names no ground can wait for the next one that does. Its details can
// only wait if they can't mean the patch before, so "tall, reeds" is read and "reeds, tall" isn't.
fn check_can_wait(clause: [Word], follows_a_patch: Bool) {
  if clause.first_where(word => word.meaning is :piece) is some(piece) {
    fail Mistake.unnamed_piece(piece.text)
  }

  if follows_a_patch and clause.first_where(word => word.meaning.is_detail()) is some(stray) {
    fail Mistake.stray(stray.text)
  }
}

// A leg is the words between one "then" and the next. No word is carried out of its leg.
fn read_leg(leg: [Word]) -> List<Patch> {
  var patches = List<Patch>(), waiting = List<Word>()
  for clause in leg.split_where(word => word.meaning is :separator) {
    waiting.extend(clause)
    if names_ground(clause) {
      patches.push(read_patch(waiting))
      waiting.clear()
    } else {
      check_can_wait(clause, follows_a_patch: not patches.is_empty())
    }
  }

  if not waiting.is_empty() { fail Mistake.unfinished(vocabulary.text_of(waiting)) }
  patches
}

pub fn parse(description: Str) -> List<Patch> {
  claim if succeeds {
    result.size > 0 and steppe.total_metres(result) <= max_metres
  }

  words = vocabulary.read_words(description)
  patches = words.split_where(word => word.meaning is :then).flat_map(leg => read_leg(leg))
  if patches.is_empty() { fail Mistake.empty }
  if steppe.total_metres(patches) > max_metres { fail Mistake.too_long }
  patches
}
