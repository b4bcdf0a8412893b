#!/bin/sh
# Tests the output and exit codes of the built program, $PROGRAM. It runs in an empty folder.
set -eu

"$PROGRAM" "tall reeds, salt" > report
grep -q "24 m of tall reeds" report
[ "$(head -c 4 race.wav)" = RIFF ]

code=0
"$PROGRAM" cactus 2> error || code=$?
[ "$code" = 2 ]
grep -q cactus error

# A course is only its description and its head start.
"$PROGRAM" --course lake -o course.wav > course
"$PROGRAM" dry feather grass, 16 m of dry reeds, 14 m of salt flat, 12 m of wormwood \
  --head-start 0.7s -o words.wav > words
cmp course words
cmp course.wav words.wav

# Each course goes on saving the same sound, byte for byte.
for course in seesaw gallop embers lake stones duel marathon; do
  "$PROGRAM" --course $course -o $course.wav > report
  cksum $course.wav
done > sums
diff - sums << END
1911954862 5229524 seesaw.wav
3832301825 3704084 gallop.wav
3133015867 4389572 embers.wav
1831977057 2861524 lake.wav
1170191816 3831296 stones.wav
3481383141 4026324 duel.wav
781626904 8275924 marathon.wav
END

# A search of the marathon takes five seconds at most. This limits the processor's time, which other
# scripts can't use up. The first line's options give the same story and sound.
(ulimit -t 5 && "$PROGRAM" --course marathon --find -o found.wav > found)
grep -q "^Races tried: 4040 " found
"$PROGRAM" --course marathon $(sed -n '2s/:.*//p' found) -o again.wav > again
sed '1,/^$/d' found | cmp - again
cmp found.wav again.wav

# A long race: 400 seconds, at 192,000 bytes a second.
"$PROGRAM" "2000 m of feather grass" --head-start 1h > report
grep -q "The wind wins at 400.0 s" report
[ "$(wc -c < race.wav)" -gt 76800000 ]
"$PROGRAM" "2000 m of feather grass" --head-start 1h --loudness -36 > report
[ "$(tail -n 1 report)" = "Loudness: -36.0 dB" ]

# A result that can't be printed is a failure.
code=0
"$PROGRAM" "1 m of reeds" > /dev/full 2> error || code=$?
[ "$code" = 1 ]
