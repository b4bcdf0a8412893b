// The ways that a description can be refused, and what's said of each.
import ./steppe { max_metres }

pub type Mistake =
  | empty
  | unknown_word(Text)
  | bad_length(Text)
  | no_number(Text)
  | height_in_metres(Text)
  | clash(Text)
  | stray(Text)
  | unnamed_piece(Text)
  | unclear_dot
  | second_ground(Text)
  | band_width
  | unfinished(Text)
  | growth_on_salt
  | too_long

pub fn Mistake.message(self) -> Text {
  match self {
    :empty => "describe some land, as in \"feather grass, a hollow, tall reeds\", or see --list"
    :unknown_word(word) => "\"{word}\" isn't a word for land. --help lists the words"
    :bad_length(word) => "\"{word}\" isn't a length. Give whole metres from 1 to {max_metres}, "
      + "as in \"1200 m of reeds\""
    :no_number(unit) =>
      "\"{unit}\" has no number straight before it. Give one, as in \"30 m of reeds\""
    :height_in_metres(word) => "\"{word}\" follows metres, but a height can't be given in metres. "
      + "They give the patch's length, as in \"30 m of tall reeds\""
    :clash(word) => "\"{word}\" clashes with an earlier word. Put a comma between two patches"
    :stray(word) => "\"{word}\" is set apart from any ground. Put it with its ground, "
      + "as in \"tall dry reeds in bands\""
    :unnamed_piece(word) => "\"{word}\" doesn't say what the ground is. Name it, "
      + "as in \"salt flats, reed beds, a damp patch of sedge\""
    :unclear_dot => "the dot in \"m. of\" might end a patch. Leave it out, "
      + "or put a comma between two patches"
    :second_ground(word) => "\"{word}\" names more ground. Put a comma between two patches"
    :band_width => "the width of bands can't be set. Give only the whole patch's length, "
      + "as in \"30 m of reeds in bands\""
    :unfinished(words) => "\"{words}\" names no ground. Words before \"then\" or at the end need "
      + "their ground, as in \"30 m more feather grass, then a hollow\""
    :growth_on_salt => "nothing grows on a salt flat. Put a comma between two patches"
    :too_long => "a WAV file can't hold a race of more than {max_metres} m"
  }
}
