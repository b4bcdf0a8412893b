# Notes

## Open questions about the spec
- **Should "a hollow of 10 m. of reeds" be one patch?** The dot in "m. of" is no separator, but this
  used to be two patches, and a description may not change its sound (rule 9). So it's refused, as
  is any "m. of" that stands between a patch's ground and more of its words.
- **Should a word that changes nothing be refused, under rule 7?** "A damp salt flat" is plain salt,
  and "narrow" or "wide" does nothing beside a length in metres. Both are accepted.

## Rules that must always hold
1. I never hear the wind while the fire is ahead, and I do hear it when it leads through grass.
2. Each stalk burns once, and burnt ground stays silent.
3. Every sound comes from a stalk. Where nothing grows, I hear nothing.
4. With my eyes closed I can call the winner, and the printed result agrees.
5. The same land and seed always give me the same race.
6. The sound never clips.
7. Each piece of ground that I name is in the race, with the words that I gave it, or else my
   description is refused.
8. From the story alone, I can tell who leads at every moment.
9. A description that's still accepted, and each ready-made course, goes on saving the same sound,
   byte for byte.

## Other rules
- The leader is whoever got first to the farthest spot that either has reached. An ember counts
  once it has lit the grass, and not while it flies.
- The wind isn't heard in grass that an ember has jumped, though that grass isn't ash yet.
- Every course has a stand of chee grass just past the finish line, which only the winner enters, so
  that a race that ends on salt can be called too.
- A dead heat goes to the fire.
- The hiss isn't turned up over bands, since it has the gaps between the beats to itself.
- The gust and the fire both start at the left edge. A fire that's lit on salt never takes.
- The gust leads from when it sets off. But with no head start, on land that doesn't begin with
  salt, the story says "The fire is lit, and takes the lead."
- The story says that the hiss bursts out only if the gust comes to a stalk before it loses that
  lead or runs onto salt.
- Fire only moves to the right. It crosses salt only as an ember, and the last three stalks before
  a salt flat always throw one, unless they're damp. Bands throw no others.
- An ember that would fly past the finish lands on the line.
- Once the race is won, nothing more catches behind the line. Stalks that are alight still pop.
- The head start counts in whole milliseconds. It's at most 7 hours, which outlasts any race.
- An unknown word is refused and not skipped, and so are two that clash, such as "tall short".
- A number needs "m" or "metres" after it, so "2 hollows" and "1,200 m" are refused.
- Only the dot in "m. of" or "30m. of" is no separator. The one in "10 m. wide" or "metres. of" is.
- "Grass" alone is feather grass, so "a hollow of grass" is one patch and "grass grass" is refused.
- "Hollow of" and "in a" have to be those words, side by side. "Reeds in the hollow" and "reeds in
  an 8 m hollow" are refused.
- Every recording is brought to the same peak, so loudness can't be compared between files.
- The file is 16-bit, at 48 kHz, and replaces any file of that name. A mistake in the command exits
  with 2, and a failure to save exits with 1. Neither prints a result. The file can't be a pipe.
