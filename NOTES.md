# Notes

## Open questions about the spec
The owner's rules accept each of these, and they read as they always have. Each may not be what was
meant (rule 7). Should they be refused?
- "Dry feather grass, then 30 m more, a hollow" has a 30 m hollow, and "reeds, some more, wormwood"
  has no more reeds. No "then" comes between those words and the next ground.
- "Dry feather grass flats" and "reeds a damp patch" are each one patch, though a comma may be
  missing.
- "Reeds 3 m short", "reeds 3 m low" and "3 m, tall reeds" are each 3 m long.

## Rules that must always hold
1. I never hear the wind while the fire is ahead, and I do hear it when it leads through grass.
2. Each stalk burns once, and burnt ground stays silent.
3. Every sound comes from a stalk. Where nothing grows, I hear nothing.
4. With my eyes closed I can call the winner, and the printed result agrees.
5. The same land and seed always give me the same race.
6. The sound never clips, at its samples or between them, whatever loudness I ask for.
7. Each piece of ground that I name is in the race, with the words that I gave it, or else my
   description is refused.
8. From the story alone, I can tell who leads at every moment.
9. Without `--loudness`, a description that's still accepted, and each ready-made course, goes on
   saving the same sound, byte for byte. "A metre" saves the same sound as "1 metre".
10. The options on a line that `--find` lists, on the same land without `--find`, give the result on
    that line. The first line's give the same story and, with the same `--loudness` or none both
    times, the same sound, byte for byte.
11. No race that `--find` tried, with the winner that I asked for, ranks above the one that's saved.
12. The printed loudness is that of the file that was saved.
13. `--loudness` changes only the level. The race and its story are the same, and so is the balance
    between hiss and crackle, and between the ears.

## Other rules
- The leader is whoever got first to the farthest spot that either has reached. An ember counts
  once it has lit the grass, and not while it flies.
- The wind isn't heard in grass that an ember has jumped, though that grass isn't ash yet.
- Every course has a stand of chee grass just past the finish line, which only the winner enters, so
  that a race that ends on salt can be called too.
- A dead heat goes to the fire.
- The hiss isn't turned up over bands, since it has the gaps between the beats to itself.
- The gust and the fire both start at the left edge. A fire that's lit on salt never takes.
- The gust leads from when it sets off. But with no head start, on land that doesn't begin with
  salt, the story says "The fire is lit, and takes the lead."
- The story says that the hiss bursts out only if the gust comes to a stalk before it loses that
  lead or runs onto salt.
- Fire only moves to the right. It crosses salt only as an ember, and the last three stalks before
  a salt flat always throw one, unless they're damp. Bands throw no others.
- An ember that would fly past the finish lands on the line.
- Once the race is won, nothing more catches behind the line. Stalks that are alight still pop.
- The head start counts in whole milliseconds. It's at most 7 hours, which outlasts any race.
- An unknown word is refused and not skipped, and so are two that clash, such as "tall short".
- A number needs "m" or "metres" after it, so "2 hollows" and "1,200 m" are refused.
- "30. m" and "30m metres" are refused, since a dot or an "m" parts the last word from the number.
- The "a" of "a metre" is the number 1, and a message quotes it so. It doesn't make an "in a", so
  "reeds in a metre wide hollow" is refused.
- Only the dot in "m. of" or "30m. of" is no separator. The one in "10 m. wide" or "metres. of" is.
- An "m. of" that stands between a patch's ground and more of its words is refused, as in "a hollow
  of 10 m. of reeds".
- A word that changes nothing is accepted. "A damp salt flat" is plain salt, and "narrow" or "wide"
  does nothing beside a length in metres.
- "Grass" alone is feather grass, so "a hollow of grass" is one patch and "grass grass" is refused.
- "Hollow of" and "in a" have to be those words, side by side. "Reeds in the hollow" and "reeds in
  an 8 m hollow" are refused.
- Without `--loudness`, every recording is brought to the same peak, which is half of full scale.
- `--loudness` can turn a race up past that, until the top of its wave is 1 dB below full scale. That
  decibel is for players, which don't all fill in the wave between the samples in the same way.
- The warning that a race couldn't be made loud enough comes only if the printed figure falls short.
- A `--loudness` that isn't a whole number from -50 to -20 is a mistake, even "-36.0" or "-36dB".
- The file is 16-bit, at 48 kHz, and replaces any file of that name. A mistake in the command exits
  with 2, and a failure to save exits with 1. Neither prints a result. The file can't be a pipe.
- `--find` compares a lead's length and a winning margin before they're rounded for printing. A win
  "before the fire ever takes hold" has the widest margin of all.
- Any stalk short of the finish line makes the gust's lead count, even one beyond a salt flat, where
  the story only says that the gust slips ahead with nothing to rustle.
- "Races tried" counts every race and each runner's wins, whatever `--winner` says.
- If the runner that `--winner` names wins none of the races tried, the exit code is 3. `--winner`
  without `--find` is a mistake. Neither prints a result or touches a file, and a search whose race
  can't be saved prints no shortlist.
- `--list` only lists the courses, even beside `--find` or `--loudness`.
- A search of the marathon takes five seconds at most.
