# Reviews

## 2027-01-06, at 8d0b547

### Bugs
Both give a race on land that wasn't described, with exit 0 and no warning. Rule 7 in NOTES.md says
that each piece of ground is raced with the words that it was given, or else is refused.

1. **"A metre of" is dropped, and the patch gets its usual length.**
   - Input: `firewind "dry feather grass, a metre of salt, dry wormwood"`
   - Right answer: 1 m of salt flat, or a refusal with exit 2, as "2 hollows" gets. With "1 metre of
     salt", the fire crosses and wins at 8.5 s, by 5.6 m.
   - What it did: it raced over **6 m** of salt flat, which stops the fire, and printed "The wind
     wins at 10.2 s, by 30.0 m." The winner is the wrong one for each of seeds 1 to 8. "A meter of"
     does the same, and "a metre of reeds" is 24 m.
2. **A height in metres is taken as the patch's length.**
   - Input: `firewind "feather grass, reeds 3 m tall"`
   - Right answer: 24 m of tall reeds, or a refusal with exit 2. The words say how tall the reeds
     are, and give no length.
   - What it did: it raced over "**3 m** of tall reeds". "Reeds 3 m high" does the same.

### For the owner to decide
- **A set saved with one `--loudness` may not be at one level, though every run exits with 0.** This
  is the open question in NOTES.md, and it isn't only about -20 dB or empty land. `firewind "thin dry
  sedge" --seed 3 --head-start 0s --loudness -30` is saved at -33.7 dB. Of 5,150 short random races
  at -20 dB, 3,951 fell short, and 222 of those didn't get to -30. "25000 m of salt" can't get even
  to -50. Each time the last line was true and there was a warning.
- **A missing comma can still lose a patch.** "Wormwood in a small patch" and "a hollow", as two
  arguments, race over 3 m of damp wormwood. With a comma they're 12 m of wormwood and a 6 m hollow.
  It's within your rule, since "in a" comes between the plant and the hollow. Should it be refused?

### What I tried, and found no other bug in
- About 80 odd descriptions, and the edges of `--loudness`, `--head-start` and `--seed`.
- 8,476 random races with `--loudness`, each measured from its file by a program of my own. The last
  line and the warning were always right, and the story's changes of lead alternated and ended with
  the winner. None clipped under a 513-sample filter, whose highest value was 31,845.
- Every course at -30 dB, and searches of up to 8 km and of 2,000 patches.
- The longest race, 80 km of tall damp reeds at -36 dB. Its 3.8 GB file has the right size and
  loudness. It took 7.8 GB of memory, and 16 minutes on a busy machine.
- Saving through a link, to a folder, a pipe and a device, past a limit on the file's size, and from
  four runs at once, and running with standard output or standard error closed.

I didn't listen to any race, so this says nothing of how they sound.
