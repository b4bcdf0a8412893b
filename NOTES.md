# Notes

## Rules that must always hold
1. I never hear the wind while the fire is ahead, and I do hear it when it leads through grass.
2. Each stalk burns once, and burnt ground stays silent.
3. Every sound comes from a stalk. Where nothing grows, I hear nothing.
4. With my eyes closed I can call the winner, and the printed result agrees.
5. The same land and seed always give me the same race.
6. The sound never clips, at its samples or between them, whatever loudness I ask for.
7. Each piece of ground that I name is in the race, with the words that I gave it, or else my
   description is refused.
8. From the story alone, I can tell who leads at every moment.
9. The options on a line that `--find` lists, on the same land without `--find`, give the result on
   that line. The first line's give the same story and, with the same `--loudness` or none both
   times, the same sound, byte for byte.
10. No race that `--find` tried, with the winner that I asked for, ranks above the one that's saved.
11. The printed loudness is that of the file that was saved.
12. `--loudness` changes only the level. The race and its story are the same, and so is the balance
    between hiss and crackle, and between the ears.

## Other rules

### The race and its story
- The gust and the fire both start at the left edge. A fire that's lit on salt never takes.
- The leader is whoever got first to the farthest spot that either has reached. An ember counts
  once it has lit the grass, and not while it flies. A dead heat goes to the fire.
- The gust leads from when it sets off. But with no head start, on land that doesn't begin with
  salt, the story says "The fire is lit, and takes the lead."
- Fire only moves to the right. An ember that would fly past the finish lands on the line.
- The last three stalks before a salt flat always throw an ember, unless they're damp. Bands throw
  no others.
- Once the race is won, nothing more catches behind the line. Stalks that are alight still pop.
- The story says that the hiss bursts out only if the gust comes to a stalk before it loses that
  lead or runs onto salt. For `--find`, even a stalk beyond a salt flat makes the lead count.

### The sound
- The wind isn't heard in grass that an ember has jumped, though that grass isn't ash yet.
- The hiss isn't turned up over bands, since it has the gaps between the beats to itself.
- Without `--loudness`, every recording is brought to the same peak, which is half of full scale.
- The warning that a race couldn't be made loud enough comes only if the printed figure falls short.
- The file is 16-bit, at 48 kHz, and replaces any file of that name. It can't be a pipe.

### The description
- An unknown word is refused and not skipped, and so are two that clash, such as "tall short".
- A word that changes nothing is accepted. "A damp salt flat" is plain salt, and "narrow" or "wide"
  does nothing beside a length in metres.
- A number needs one word for metres straight after it, so "2 hollows", "1,200 m", "30. m" and "30m
  metres" are refused.
- Only the dot in "m. of" or "30m. of" is no separator. The one in "10 m. wide" or "metres. of" is.
  An "m. of" that stands between a patch's ground and more of its words is refused, as in "a hollow
  of 10 m. of reeds".
- "Grass" alone is feather grass, so "a hollow of grass" is one patch and "grass grass" is refused.
- "Hollow of" and "in a" have to be those words, side by side. "Reeds in the hollow" and "reeds in
  an 8 m hollow" are refused. So is "reeds in a metre wide hollow", since the "a" of "a metre" is
  the number 1, and a message quotes it so.

### The options
- The head start counts in whole milliseconds. It's at most 7 hours, which outlasts any race.
- A mistake in the command exits with 2. `--winner` without `--find` is one, and so is a
  `--loudness` of "-36.0" or "-36dB". If the runner that `--winner` names wins none of the races
  tried, the exit code is 3. None of those touches a file.
- A failure to save exits with 1. No run that fails prints a result or a shortlist.
- `--list` only lists the courses, even beside `--find` or `--loudness`.
- `--find` compares a lead's length and a winning margin before they're rounded for printing. A win
  "before the fire ever takes hold" has the widest margin of all.
- "Races tried" counts every race and each runner's wins, whatever `--winner` says.
- A search of the marathon takes five seconds at most.
