#!/usr/bin/env python3
"""Saves races with and without --loudness, and compares the files. Runs the built program,
$PROGRAM, in an empty folder."""
import math

from program import ears_of, firewind, read_header, read_samples

REACH = 200  # The program's own filter reads only 16 samples on each side.


def save(*arguments):
    """Returns the finished run, the file's header and its samples."""
    print(*arguments, flush=True)
    return firewind(*arguments), read_header(), read_samples()


def decibels(samples):
    return 10 * math.log10(sum(x * x for x in samples) / len(samples) / 32_768**2)


def wave_at(ear, time):
    level = 0
    for near in range(max(int(time) - REACH + 1, 0), min(int(time) + REACH + 1, len(ear))):
        angle = math.pi * (near - time)
        level += ear[near] * math.sin(angle) / angle * (0.5 + 0.5 * math.cos(angle / REACH))
    return level


def crest(samples):
    """Returns the top of the wave, which is looked for at eight places around each loud sample."""
    top = peak = max(map(abs, samples))
    for ear in ears_of(samples):
        for at in (at for at, x in enumerate(ear) if abs(x) > 0.6 * peak):
            top = max(top, *(abs(wave_at(ear, at + (step + 0.5) / 8)) for step in range(-4, 4)))
    return top


def check(arguments, reached, too_loud):
    plain_run, plain_header, plain = save(*arguments)
    for asked in reached + too_loud:
        run, header, samples = save(*arguments, "--loudness", str(asked))
        measured = decibels(samples)
        assert run.stdout == f"{plain_run.stdout}Loudness: {measured:.1f} dB\n"
        assert header == plain_header and len(samples) == len(plain)

        # The plain file's samples are rounded toward zero, and these to the nearest.
        factor = max(map(abs, samples)) / 16_384
        error = max(abs(x - factor * y) for x, y in zip(samples, plain))
        assert error <= 1 + factor, f"more than the level has changed, by {error}"

        if asked in reached:
            assert abs(measured - asked) < 0.02 and run.stderr == ""
        else:
            assert measured < asked and "could clip" in run.stderr
            assert 28_000 < crest(samples) < 32_767, "it clips, or is quieter than it need be"


# Without --loudness these are at -30.2, -32.9, -24.2 and -40.6 dB, in that order.
check(["--course", "seesaw"], reached=[-50, -36, -28], too_loud=[-26, -20])
check(["--course", "duel"], reached=[-50, -29], too_loud=[-28])
check(["salt"], reached=[-50, -20], too_loud=[])
check(["1000 m of salt"], reached=[-45], too_loud=[-30])

# Of 1,500 random races, this one's wave swung highest above its samples.
check(["7 m of short thin dry hollow", "--seed", "1272", "--head-start", "236ms"], [-50], [-20])
