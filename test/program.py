"""Runs the built program, $PROGRAM, and reads the file that it saves, for the scripts here."""
import array
import os
import subprocess
import wave

RATE = 48_000
HEADER_SIZE = 44


def firewind(*arguments):
    """Returns the finished run, which has to succeed."""
    command = [os.environ["PROGRAM"], *arguments]
    return subprocess.run(command, check=True, capture_output=True, text=True)


def read_header():
    with open("race.wav", "rb") as file:
        return file.read(HEADER_SIZE)


def read_samples():
    """Returns all the samples, with the left ear's and the right's in turn."""
    with wave.open("race.wav") as file:
        assert (file.getnchannels(), file.getsampwidth(), file.getframerate()) == (2, 2, RATE)
        samples = array.array("h", file.readframes(file.getnframes()))
        assert len(samples) == 2 * file.getnframes()
    assert os.path.getsize("race.wav") == HEADER_SIZE + 2 * len(samples)
    return samples


def ears_of(samples):
    return samples[0::2], samples[1::2]
