#!/usr/bin/env python3
"""Follows whole races in their saved files, and checks that the hiss goes and comes back when and
where the story says. Runs the built program, $PROGRAM, in an empty folder.

A faint hiss can't be told for certain from a thick crackle, so the crackle is taken out first. The
same land is saved again with no head start. That fire makes the same pops, only sooner, and it's
ahead whenever the later one is. So if the two are lined up and subtracted, only hiss is left."""
import array
import collections
import math
import re

from program import RATE, ears_of, firewind, read_samples

ROUNDING = 0.05  # The story gives times to a tenth of a second.
SILENT = 3  # Rounding to 16 bits can leave this much of two equal sounds.
AUDIBLE = 100  # This is 44 dB below the loudest sample.
LONGEST_SWAY = 0.8  # A stalk can hiss for this many seconds after the gust has passed.
LONGEST_GAP = 0.4  # A gust with the flames on its heels can go this long between stalks.
GUST_SPEEDS = {"feather grass": 5, "wormwood": 5.2, "reeds": 4, "sedge": 5, "salt flat": 7.5}

# Times are in seconds, and distances in metres.
Lead = collections.namedtuple("Lead", "runner start end place words")
Patch = collections.namedtuple("Patch", "ground length start end")


def save(*arguments):
    """Returns the story, and the samples for each ear."""
    return firewind(*arguments).stdout, ears_of(read_samples())


def read_patches(story):
    """Returns the patches, with the times at which the gust enters and leaves each."""
    patches, now = [], 0
    for length, ground in re.findall(rf"m  (\d+) m of .*?({'|'.join(GUST_SPEEDS)})", story):
        patches.append(Patch(ground, int(length), now, now + int(length) / GUST_SPEEDS[ground]))
        now = patches[-1].end
    return patches


def read_leads(story):
    finish = float(re.search(r"wins at (\S+)", story)[1])
    leads = [Lead("wind", 0, finish, 0, "The gust sets off.")]
    for time, place, words in re.findall(r"([\d.]+) s +(\d+) m  (.*)", story):
        if re.search("loses its voice|steals the lead|hiss bursts out|slips ahead", words):
            runner = "fire" if re.search("loses its voice|steals the lead", words) else "wind"
            leads[-1] = leads[-1]._replace(end=float(time))
            leads.append(Lead(runner, float(time), finish, int(place), words))
    return leads


def gust_place(patches, time):
    return sum(p.length * min(max((time - p.start) / (p.end - p.start), 0), 1) for p in patches)


def is_gust_in_grass(patches, start, end):
    return all(p.ground != "salt flat" for p in patches if p.start < end and start < p.end)


def during(ears, start, end):
    return [ear[max(round(start * RATE), 0) : round(end * RATE)] for ear in ears]


def levels(ears):
    return [math.sqrt(sum(x * x for x in ear) / len(ear)) for ear in ears]


def loudness(ears):
    return math.hypot(*levels(ears))


def heard_place(ears, patches):
    left, right = levels(ears)
    return math.atan2(right, left) / (math.pi / 2) * sum(patch.length for patch in patches)


def without_crackle(ears, sooner, head_start, leads):
    sooner = [array.array("h", [0]) * round(head_start * RATE) + ear for ear in sooner]

    # Each file has its own level, so they're matched where there should be nothing but crackle.
    lead = max((lead for lead in leads if lead.runner == "fire"), key=lambda it: it.end - it.start)
    span = (lead.start + ROUNDING, lead.end - ROUNDING)
    assert loudness(during(ears, *span)) > AUDIBLE, f"the fire isn't heard in {lead}"
    scale = loudness(during(ears, *span)) / loudness(during(sooner, *span))
    return [array.array("f", (x - scale * y for x, y in zip(*pair))) for pair in zip(ears, sooner)]


def check_fire_lead(hiss, patches, lead):
    rest = during(hiss, lead.start + ROUNDING, lead.end - ROUNDING)
    assert all(abs(x) <= SILENT for ear in rest for x in ear), f"the wind is heard in {lead}"

    # An ember cuts the hiss off at once, but it thins out as the flames close in.
    span = (lead.start - (0.15 if "ember" in lead.words else LONGEST_GAP), lead.start + ROUNDING)
    if is_gust_in_grass(patches, *span):
        assert loudness(during(hiss, *span)) > AUDIBLE, f"the hiss stops too soon before {lead}"


def check_wind_lead(hiss, patches, lead, head_start):
    span = (lead.start - ROUNDING, lead.start + 0.15)
    if is_gust_in_grass(patches, *span):
        assert loudness(during(hiss, *span)) > AUDIBLE, f"the hiss is late for {lead}"
        assert abs(heard_place(during(hiss, *span), patches) - lead.place) < 1.5, f"not at {lead}"
    else:
        assert "salt" in lead.words, f"there's no grass for {lead}"

    for step in range(int((lead.end - lead.start) / LONGEST_GAP)):
        start = lead.start + step * LONGEST_GAP
        end = start + LONGEST_GAP
        if not is_gust_in_grass(patches, start, end):
            continue
        piece = during(hiss, start, end)
        assert loudness(piece) > AUDIBLE, f"there's no hiss at {start:.1f} s, in {lead}"

        # What's left may also have the other file's hiss, which is a head start behind.
        nearest = gust_place(patches, start - LONGEST_SWAY - head_start)
        assert nearest <= heard_place(piece, patches) <= gust_place(patches, end), f"{start:.1f} s"


def follow(land, head_start_ms):
    """Returns the leads that it followed."""
    print(land, head_start_ms, flush=True)
    story, ears = save(land, "--head-start", f"{head_start_ms}ms")
    patches, leads, head_start = read_patches(story), read_leads(story), head_start_ms / 1000
    if len(leads) == 1 and "fire is lit" not in story:
        hiss, head_start = ears, 0
    else:
        hiss = without_crackle(ears, save(land, "--head-start", "0s")[1], head_start, leads)

    for lead in leads:
        if lead.runner == "fire":
            check_fire_lead(hiss, patches, lead)
        else:
            check_wind_lead(hiss, patches, lead, head_start)
    return leads


followed = []
catalog = firewind("--list").stdout
for land, number, unit in re.findall(r'"(.*)" --head-start ([\d.]+)(m?s)', catalog):
    followed += follow(land, round(float(number) * (1 if unit == "ms" else 1000)))

for cue in ["loses its voice", "steals the lead", "Damp ground", "outruns", "slips ahead"]:
    assert any(cue in lead.words for lead in followed), f'no course has "{cue}"'

# The thickest crackle, the thinnest grass, and a long run with no fire, where nothing is subtracted.
follow("40 m of thick dry feather grass, a hollow, 60 m of thick dry wormwood, a wide hollow", 400)
follow("20 m of thin tall dry reeds, a hollow, 40 m of thin short wormwood", 300)
follow("100 m of feather grass, salt, 100 m of thin reeds, wormwood in bands, damp sedge", 100_000)
