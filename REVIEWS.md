# Reviews

## 2027-01-06, at 8d0b547

### Bugs
Both give a race on land that wasn't described, with exit 0 and no warning. Rule 7 in NOTES.md says
that each piece of ground is raced with the words that it was given, or else is refused.

1. **"A metre of" is dropped, and the patch gets its usual length.**
   - Input: `firewind "dry feather grass, a metre of salt, dry wormwood"`
   - Right answer: 1 m of salt flat, or a refusal with exit 2, as "2 hollows" gets. With "1 metre of
     salt", the fire crosses and wins at 8.5 s, by 5.6 m.
   - What it did: it raced over **6 m** of salt flat, which stops the fire, and printed "The wind
     wins at 10.2 s, by 30.0 m." The winner is the wrong one for each of seeds 1 to 8. "A meter of"
     does the same, and "a metre of reeds" is 24 m.
2. **A height in metres is taken as the patch's length.**
   - Input: `firewind "feather grass, reeds 3 m tall"`
   - Right answer: 24 m of tall reeds, or a refusal with exit 2. The words say how tall the reeds
     are, and give no length.
   - What it did: it raced over "**3 m** of tall reeds". "Reeds 3 m high" does the same.

### For the owner to decide
- **A set saved with one `--loudness` may not be at one level, though every run exits with 0.** This
  is the open question in NOTES.md, and it isn't only about -20 dB or empty land. `firewind "thin dry
  sedge" --seed 3 --head-start 0s --loudness -30` is saved at -33.7 dB. Of 5,150 short random races
  at -20 dB, 3,951 fell short, and 222 of those didn't get to -30. "25000 m of salt" can't get even
  to -50. Each time the last line was true and there was a warning.
- **A missing comma can still lose a patch.** "Wormwood in a small patch" and "a hollow", as two
  arguments, race over 3 m of damp wormwood. With a comma they're 12 m of wormwood and a 6 m hollow.
  It's within your rule, since "in a" comes between the plant and the hollow. Should it be refused?

### What I tried, and found no other bug in
- About 80 odd descriptions, and the edges of `--loudness`, `--head-start` and `--seed`.
- 8,476 random races with `--loudness`, each measured from its file by a program of my own. The last
  line and the warning were always right, and the story's changes of lead alternated and ended with
  the winner. None clipped under a 513-sample filter, whose highest value was 31,845.
- Every course at -30 dB, and searches of up to 8 km and of 2,000 patches.
- The longest race, 80 km of tall damp reeds at -36 dB. Its 3.8 GB file has the right size and
  loudness. It took 7.8 GB of memory, and 16 minutes on a busy machine.
- Saving through a link, to a folder, a pipe and a device, past a limit on the file's size, and from
  four runs at once, and running with standard output or standard error closed.

I didn't listen to any race, so this says nothing of how they sound.

## 2027-01-06, a second review, at 6362d54
The code is as it was for the review above, so that review's bugs are still open. This one looked
mostly at the sound, the story and the search's lines.

### Bugs
Both break rule 7 in NOTES.md, with exit 0 and no warning.

1. **A patch that's called just "flats" is left out of the race.**
   - Input: `firewind "dry feather grass, flats, dry wormwood"`
   - Right answer: three patches, or a refusal with exit 2. Either "flats" names ground, which has to
     be in the race, or it isn't a word for land, and NOTES.md says that an unknown word "is refused
     and not skipped". With "salt flats", the wind wins at 10.2 s, by 30.0 m.
   - What it did: it raced over **two** patches, and printed "The fire wins at 7.8 s, by 8.3 m." The
     winner differs from that with "salt flats" for each of seeds 1 to 8.
   - "A flat" is lost too, and so is the fourth patch of "dry reeds, a narrow salt flat, dry feather
     grass, more flats, dry wormwood". In "dry feather grass, then 10 m of flats, then dry wormwood",
     the flats are lost and the wormwood is cut to 10 m.
2. **The width of the bands is taken as the patch's length.** It's like "reeds 3 m tall" above, but
   with other words.
   - Input: `firewind "dry reeds in 2 m bands"`
   - Right answer: 24 m of dry reeds in bands, or a refusal with exit 2. The words say how wide the
     bands are, and give the patch no length. On "dry reeds in bands", the fire gallops in at 5.8 s.
   - What it did: it raced over "**2 m** of dry reeds in bands", and printed "The wind wins at 0.5 s,
     before the fire ever takes hold." So there's no gallop at all.
   - "Dry reeds in bands 2 m wide" does the same. "Dry reeds in narrow bands" is 12 m, on which the
     wind wins too, and "in wide bands" is 48 m.

### For the owner to decide
- **A whole patch can be lost after "then".** "Dry feather grass, then a damp patch, then reeds" is
  two patches, and all 24 m of the reeds are damp. "Dry feather grass, then 30 m more, then a hollow"
  has a 30 m hollow. Both follow your rule for stray words. Should one that has "then" on both sides
  be refused?
- **"Short" is always a height, and "long" always a length.** "A short stretch of wormwood" is the
  usual 24 m, with short stalks, and "long grass" is 48 m of the usual height.
- **`--head-start 5m` is five minutes,** though "5m" is five metres in the land. On "dry reeds", the
  wind then wins "before the fire ever takes hold", and the story doesn't give the head start.
- **A mistyped folder is only noticed once the sound is made.** `firewind "4000 m of thick tall reeds"
  -o nodir/x.wav` worked for 52 s, and then exited with 1.
- **The hiss can be far below the crackle while the wind leads,** which is the gap that README.md
  names. Over a whole lead in a ready-made course, it's from 1 dB below to 6 dB above, except in the
  gallop, where it's 8 dB below. It's 13 dB below on `"reeds in bands" --head-start 60ms`, and 18 dB
  in that lead's last second. You chose not to turn it up over bands, but that race is worth a listen.

### What I tried, and found no other bug in
- 3,000 random lands, half of them with `--find`, of which 343 had no win for the runner asked for.
  In each of the other 2,657, the winner could be called from the end of the file by test/listen.py's
  measure. No story blamed damp ground where there was none, or gave the lead to a fire that had
  stopped at the salt. Every listed line gave its result again, and the first gave the same bytes.
- The pitch of each plant's hiss, measured from the file, with and without bands. Tall and damp are
  always lower, and short and dry higher.
- The gallop's timing, which is a steady 120, 120 and 240 ms in dry reeds. Embers that cross salt
  into bands skip some beats and briefly break the step, and then it comes back.
- Every course with seeds 1 to 40, and with `--find` for each winner. Every race that was saved got
  to -30 dB. Each course is the same, byte for byte, from `stet build` and `stet release`.
- Interrupting and killing a save. The old file is kept, and no result is printed. A hidden
  `.saving~` file is left, until the next save to that name.
- A negative seed in a search, options given twice, and odd names for `-o`.

I couldn't listen either, so all that's said here of the sound was measured.
