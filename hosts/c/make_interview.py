"""Writes the damaged WAV file that README.md's examples mend. Its argument is the file's name.

It's half a second of a synthetic voice. Channel 1 has a soft knock, which the library doesn't find.
Channel 2 has two clicks, a short dropout and a long one.
"""

import array
import math
import random
import sys
import wave

RATE = 48000


def voice():
    noise = random.Random(1)
    angles = (math.tau * 140 * i / RATE for i in range(RATE // 2))
    return [round(6000 * math.sin(w) + 3000 * math.sin(3 * w) + 1500 * math.sin(5 * w) + 40 * noise.random() - 20)
            for w in angles]


left, right = voice(), voice()
for i in range(240):
    left[10000 + i] += round(6000 * math.sin(math.pi * i / 240) ** 2)
for at in [10000, 10300]:
    right[at] += 8000
right[14400:14640] = [0] * 240
right[19200:21120] = [0] * 1920

with open(sys.argv[1], "xb") as file, wave.open(file, "wb") as wav:
    wav.setparams((2, 2, RATE, 0, "NONE", ""))
    wav.writeframes(array.array("h", [sample for frame in zip(left, right) for sample in frame]).tobytes())
