"""Finds the notes in a recording. It shares no code or table with the page."""
import cmath
import collections
import math

from chromium import SAMPLE_RATE

HERTZ = {
    "g": 392.0, "a": 440.0, "b": 493.9, "C": 523.3, "D": 587.3, "E": 659.3,
    "F": 698.5, "G": 784.0, "A": 880.0, "B": 987.8, "c": 1046.5,
}
FRAME = 384
WINDOW = 4096

# `name` is a bell's letter, "." for a click, or the pitch of a note that's out of tune.
Sound = collections.namedtuple("Sound", "name second")


def sounds(channels):
    samples = [0.0] * (12 * FRAME) + [left + right for left, right in zip(*channels)]
    starts = onsets(samples)
    return [Sound(name_at(samples, at), (at - starts[0]) / SAMPLE_RATE) for at in starts]


def names(channels):
    return "".join(sound.name for sound in sounds(channels))


def newest(since, by, channels):
    """The bell that has begun between these two times, however many clicks came with it."""
    span = WINDOW / SAMPLE_RATE
    before, after = (map(sum, zip(*between(end - span, end, channels))) for end in (since, by))
    return name_at([*before, *after], WINDOW)


def peak(channels):
    return max(abs(sample) for channel in channels for sample in channel)


def sharpness(channels):
    """The sharpest corner in the wave. A pop is far sharper than any bell."""
    return max(abs(a - 2 * b + c) for it in channels for a, b, c in zip(it, it[1:], it[2:]))


def between(start, end, channels):
    """The times are in seconds."""
    return [channel[round(start * SAMPLE_RATE):round(end * SAMPLE_RATE)] for channel in channels]


def onsets(samples):
    """A bell's high partials die soonest, so a new stroke is a jump in the treble."""
    treble = [(a - 2 * b + c) ** 2 for a, b, c in zip(samples, samples[1:], samples[2:])]
    energy = [sum(treble[at:at + FRAME]) for at in range(0, len(treble) - WINDOW, FRAME)]
    found = []
    for frame in range(4, len(energy)):
        is_jump = energy[frame] > 3 * max(energy[frame - 4:frame - 1]) + 1e-6
        if is_jump and not (found and frame < found[-1] + 4):
            found.append(frame)
    return [frame * FRAME for frame in found]


def name_at(samples, start):
    """A bell's note is the pitch that grows louder together with its octave and its twelfth."""
    before = spectrum(samples[start - WINDOW:start])
    after = spectrum(samples[start:start + WINDOW])

    def growth(hertz):
        bins = [round(multiple * hertz * len(after) / SAMPLE_RATE) for multiple in (1, 2, 3)]
        return math.prod(max(0.0, after[i] - before[i]) for i in bins) ** (1 / 3)

    pitch = max(range(180, 2200), key=growth)
    if growth(pitch) < 0.003:
        return "."
    in_tune = [name for name, hertz in HERTZ.items() if abs(pitch / hertz - 1) < 0.01]
    return in_tune[0] if in_tune else f"({pitch} Hz)"


def spectrum(samples):
    tapered = [it * math.sin(math.pi * i / WINDOW) ** 2 for i, it in enumerate(samples)]
    return [abs(it) / WINDOW for it in fourier(tapered + [0.0] * WINDOW)]


def fourier(values):
    if len(values) == 1:
        return values
    even, odd = fourier(values[::2]), fourier(values[1::2])
    odd = [it * cmath.exp(-2j * math.pi * i / len(values)) for i, it in enumerate(odd)]
    return [a + b for a, b in zip(even, odd)] + [a - b for a, b in zip(even, odd)]
