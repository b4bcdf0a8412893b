#!/usr/bin/env python3
"""A listener with closed eyes: calls each race from its WAV file alone, and only then reads the
printed result. Runs the built program, $PROGRAM, in an empty folder."""
import random
import re

from program import RATE, ears_of, firewind, read_samples


def call_winner(right):
    """Listens to the last second or so. A hiss is steady, and a crackle is all spikes and gaps."""
    end = len(right)
    while right[end - 1] == 0:
        end -= 1
    ending = right[end - RATE : end - RATE // 4]
    assert max(ending) > 1000, "the finish is too quiet to call"

    treble = [after - before for before, after in zip(ending, ending[1:])]
    kurtosis = len(treble) * sum(x**4 for x in treble) / sum(x**2 for x in treble) ** 2
    assert not 6 < kurtosis < 20, f"it's hard to tell a hiss from a crackle: {kurtosis}"
    return "wind" if kurtosis <= 6 else "fire"


def check_race(*arguments):
    print(*arguments, flush=True)
    result = firewind(*arguments).stdout.splitlines()[-1]
    left, right = ears_of(read_samples())
    assert max(max(left), max(right), -min(left), -min(right)) < 32_767, "the sound clips"
    assert not any(left[-RATE:]), "the race should end in the right ear"
    winner = call_winner(right)
    assert result.startswith(f"The {winner} wins"), f"heard the {winner}, but read: {result}"
    return winner


def random_patch(rng):
    ground = rng.choice(["feather grass", "wormwood", "reeds", "hollow", "salt flat"])
    if ground != "salt flat":
        choices = [["short", "", "tall"], ["thin", "", "thick"], ["", "dry", "dry"], ["", "banded"]]
        ground = " ".join([*map(rng.choice, choices), ground])
    return f"{rng.randint(1, 9)} m of {ground}"


courses = re.findall(r"^(\w+):", firewind("--list").stdout, re.MULTILINE)
assert {check_race("--course", course) for course in courses} == {"wind", "fire"}

# Nothing but salt, a fire that's never lit, a finish on salt, and the loudest and closest races.
assert check_race("salt") == "wind"
assert check_race("1 m of reeds", "--head-start", "7h") == "wind"
assert check_race("tall dry reeds, 3 m of salt", "--head-start", "0s") == "fire"
assert check_race("thick tall dry reeds in bands", "--head-start", "0s") == "fire"
assert check_race("1 m of thick dry sedge", "--head-start", "13ms") == "fire"
assert check_race("1 m of thick dry sedge", "--head-start", "14ms") == "wind"

rng = random.Random(1)
winners = set()
for seed in range(60):
    land = ", ".join(random_patch(rng) for _ in range(rng.randint(1, 4)))
    winners.add(check_race(land, "--seed", str(seed), "--head-start", f"{rng.randint(0, 300)}ms"))
assert winners == {"wind", "fire"}
