"""Runs the built caller on WAV files. The environment variable MEND_WAV has its path."""

import array
import math
import os
import random
import resource
import signal
import struct
import subprocess
import tempfile
import unittest
import wave
from pathlib import Path

RATE = 16000
MARKS = "2 10000 1 keep\n\n1 10000 240 click\n"


def voice(size):
    """Returns a buzz at 130 Hz over a little noise."""
    noise = random.Random(1)
    angles = (math.tau * 130 * i / RATE for i in range(size))
    return [round(sum(6000 / k * math.sin(k * angle + k * k) for k in range(1, 7)) + noise.gauss(0, 5))
            for angle in angles]


def plain():
    """Returns half a second at 48 kHz of a pitch and two of its harmonics, over a little hiss."""
    samples, state = [], 1
    for i in range(24000):
        w, state = math.tau * i / 48000, 48271 * state % 2147483647
        tone = 6000 * math.sin(140 * w) + 3000 * math.sin(420 * w) + 1500 * math.sin(700 * w)
        samples.append(round(tone) + state % 41 - 20)
    return samples


def with_spikes():
    samples = plain()
    for at in [10000, 10300, 15000]:
        samples[at] += 8000
    return samples


def with_crackle():
    samples = plain()
    for k in range(30):
        samples[5000 + 70 * k] += 8000
    return samples


def chunk(name, body):
    return name + struct.pack("<I", len(body)) + body + bytes(len(body) % 2)


class MendWavTest(unittest.TestCase):
    def setUp(self):
        folder = tempfile.TemporaryDirectory()
        self.addCleanup(folder.cleanup)
        self.source, self.result = Path(folder.name, "in.wav"), Path(folder.name, "out.wav")
        self.marks = Path(folder.name, "marks.txt")

    def write(self, channels, rate=RATE, width=2):
        with wave.open(str(self.source), "wb") as file:
            file.setparams((len(channels), width, rate, 0, "NONE", ""))
            file.writeframes(array.array("h", [s for frame in zip(*channels) for s in frame]).tobytes())

    def read(self):
        with wave.open(str(self.result)) as file:
            samples, count = array.array("h", file.readframes(file.getnframes())), file.getnchannels()
        return [list(samples[channel::count]) for channel in range(count)]

    def run_caller(self, stdout=subprocess.PIPE, room=None, flags=()):
        """With `room`, writing a file fails after that many bytes, as it would on a full disk."""
        def limit_files():
            if room is not None:
                signal.signal(signal.SIGXFSZ, signal.SIG_IGN)
                resource.setrlimit(resource.RLIMIT_FSIZE, (room, room))

        return subprocess.run([os.environ["MEND_WAV"], *flags, self.source, self.result], stdout=stdout,
                              stderr=subprocess.PIPE, text=True, preexec_fn=limit_files)

    def assert_refused(self, message, **options):
        run = self.run_caller(**options)
        self.assertEqual(run.returncode, 1)
        self.assertIn(message, run.stderr)

    def test_an_undamaged_file_is_copied_exactly(self):
        self.write([voice(8000)])
        run = self.run_caller()
        self.assertEqual((run.returncode, run.stdout), (0, ""))
        self.assertEqual(self.result.read_bytes(), self.source.read_bytes())

    def test_only_the_listed_repair_changes(self):
        original, damaged = voice(8000), voice(8000)
        damaged[1600:1680] = [0] * 80
        damaged[4800:5600] = [0] * 800
        self.write([original, damaged])

        self.assertEqual(self.run_caller().stdout.splitlines(), [
            "channel 2, 0.100 s, sample 1600, length 80: dropout, mended",
            "channel 2, 0.300 s, sample 4800, length 800: dropout, left alone: too long",
        ])
        left, right = self.read()
        self.assertEqual(left, original)
        self.assertEqual(right[:1600] + right[1680:], damaged[:1600] + damaged[1680:])
        self.assertLess(max(abs(right[i] - original[i]) for i in range(1600, 1680)), 100)

    def test_a_crackle_in_the_third_channel_is_mended_as_it_is_alone(self):
        self.write([with_crackle()], rate=48000)
        self.run_caller()
        [usual] = self.read()
        self.result.unlink()
        self.assertLess(max(abs(a - b) for a, b in zip(usual, plain())), 50)

        self.write([plain(), plain(), with_crackle()], rate=48000)
        run = self.run_caller()
        self.assertEqual((run.returncode, run.stdout.splitlines()), (0, [
            f"channel 3, {at / 48000:.3f} s, sample {at}, length 1: click, mended" for at in range(5000, 7100, 70)
        ]))
        self.assertEqual(self.read(), [plain(), plain(), usual])

    def test_other_chunks_are_copied_around_a_repair(self):
        damaged = voice(8000)
        damaged[1600:1680] = [0] * 80
        extensible = struct.pack("<HHIIHHHHIH14x", 0xFFFE, 1, RATE, 2 * RATE, 2, 16, 22, 16, 4, 1)
        body = (b"WAVE" + chunk(b"bext", b"odd") + chunk(b"fmt ", extensible)
                + chunk(b"data", array.array("h", damaged).tobytes()) + chunk(b"LIST", b"Lilongwe"))
        before = chunk(b"RIFF", body)
        self.source.write_bytes(before)

        self.assertEqual(self.run_caller().stdout,
                         "channel 1, 0.100 s, sample 1600, length 80: dropout, mended\n")
        after, start = self.result.read_bytes(), before.index(b"data") + 8 + 2 * 1600
        self.assertEqual(after[:start] + after[start + 160:], before[:start] + before[start + 160:])
        self.assertNotEqual(after, before)

    def test_a_file_that_was_cut_short_is_copied_as_far_as_it_goes(self):
        self.write([voice(8000), voice(8000)])
        self.source.write_bytes(self.source.read_bytes()[:-1001])
        run = self.run_caller()
        self.assertEqual((run.returncode, run.stdout), (0, ""))
        self.assertEqual(self.result.read_bytes(), self.source.read_bytes())

    def test_an_existing_file_is_never_overwritten(self):
        self.write([voice(100)])
        self.result.write_text("an interview")
        self.assert_refused("already exists")
        self.assertEqual(self.result.read_text(), "an interview")

    def test_the_input_is_never_overwritten(self):
        self.write([plain(), plain(), with_crackle()], rate=48000)
        recorded, self.result = self.source.read_bytes(), self.source
        self.assert_refused("already exists")
        self.assertEqual(self.source.read_bytes(), recorded)

    def test_a_full_disk_leaves_no_part_of_an_interview(self):
        self.write([voice(8000)])
        for room in [0, 44, 4096, 10000, self.source.stat().st_size - 1]:
            self.assert_refused("can't write it", room=room)
            self.assertFalse(self.result.exists())

    def test_no_repair_is_saved_unless_it_was_listed(self):
        damaged = voice(8000)
        damaged[1600:1680] = [0] * 80
        self.write([damaged])
        with open(self.source) as unwritable:
            self.assert_refused("the list: can't write it", stdout=unwritable)
        self.assertFalse(self.result.exists())

    def test_a_file_whose_header_was_never_finished_is_not_passed_as_undamaged(self):
        self.write([[]])
        self.source.write_bytes(self.source.read_bytes() + array.array("h", voice(8000)).tobytes())
        self.assert_refused("its header says that it has no sound")
        self.assertFalse(self.result.exists())

    def test_unsuitable_files_are_refused(self):
        self.assert_refused("can't read it")
        self.source.write_text("not sound at all")
        self.assert_refused("isn't a WAV file")
        self.write([voice(100)], width=1)
        self.assert_refused("isn't 16-bit PCM")
        self.write([voice(100)], rate=4000)
        self.assert_refused("the sample rate: out of range")
        self.assertFalse(self.result.exists())

    def write_knock_and_spikes(self):
        knock, spikes = plain(), with_spikes()
        for i in range(240):
            knock[10000 + i] += round(6000 * math.sin(math.pi * i / 240) ** 2)
        self.write([knock, spikes], rate=48000)
        return knock, spikes

    def test_marks_say_what_to_mend_and_what_to_keep(self):
        knock, spikes = self.write_knock_and_spikes()
        self.marks.write_text(MARKS)
        for flags, outcome, changed in [
            (["--marks", self.marks], "mended", [10300, 15000]),
            (["--marks", self.marks, "--only-marked"], "left alone: not marked", []),
            (["--only-marked", "--marks", self.marks], "left alone: not marked", []),
        ]:
            run = self.run_caller(flags=flags)
            self.assertEqual((run.returncode, run.stdout.splitlines()), (0, [
                "channel 1, 0.208 s, sample 10000, length 240: click, mended",
                "channel 2, 0.208 s, sample 10000, length 1: click, left alone: kept",
                f"channel 2, 0.215 s, sample 10300, length 1: click, {outcome}",
                f"channel 2, 0.312 s, sample 15000, length 1: click, {outcome}",
            ]))
            left, right = self.read()
            self.assertEqual(left[:10000] + left[10240:], knock[:10000] + knock[10240:])
            self.assertLess(max(abs(a - b) for a, b in zip(left, plain())), 200)
            self.assertEqual([at for at in range(24000) if right[at] != spikes[at]], changed)
            self.result.unlink()

    def test_only_marked_with_no_marks_lists_the_damage_and_changes_nothing(self):
        self.write_knock_and_spikes()
        run = self.run_caller(flags=["--only-marked"])
        self.assertEqual((run.returncode, run.stdout.count("left alone: not marked\n")), (0, 3))
        self.assertEqual(self.result.read_bytes(), self.source.read_bytes())

    def test_each_word_is_read_whatever_the_spacing_and_line_ends(self):
        self.write([plain()], rate=48000)
        self.marks.write_bytes(b" 1  100 1 dropout \r\n \t\r\n1\t5000\t2\tclipped\n" + b"1 0 1 keep\n" * 100
                               + b"1 23999 1 click")
        self.assertEqual(self.run_caller(flags=["--marks", self.marks]).stdout.splitlines(), [
            "channel 1, 0.002 s, sample 100, length 1: dropout, mended",
            "channel 1, 0.104 s, sample 5000, length 2: clipped peak, mended",
            "channel 1, 0.500 s, sample 23999, length 1: click, mended",
        ])

    def test_the_first_wrong_line_is_named_and_nothing_is_listed_or_saved(self):
        self.write_knock_and_spikes()
        for line in ["3 0 1 keep", "1 23999 2 click", "1 5 5 crackle", "0 0 1 keep", "2 -1 5 click", "2 5 0 keep",
                     f"2 1 {2**63 - 1} click", f"1 {2**64} 1 click", "1 5 5", "1 5 5 keep 5", "1 5 5keep",
                     "1 0.5 5 keep", "keep", "1 5 5 keep\0 5", "\0"]:
            self.marks.write_text(f"{MARKS}{line}\n1 24000 1 keep\n")
            run = self.run_caller(flags=["--marks", self.marks])
            self.assertEqual((run.returncode, run.stdout), (1, ""), line)
            self.assertIn("line 4:", run.stderr, line)
            self.assertFalse(self.result.exists())

    def test_marks_that_cannot_be_used_are_never_ignored(self):
        self.write([voice(100)])
        self.assert_refused("can't read it", flags=["--marks", self.marks])
        self.assert_refused("can't read it", flags=["--marks", self.marks.parent])
        self.marks.write_text("")
        for flags in [["--marks"], ["--mark", self.marks], ["--marks", self.marks] * 2]:
            self.assertEqual(self.run_caller(flags=flags).returncode, 2)
        self.assertFalse(self.result.exists())

    def test_a_bad_sample_rate_is_reported_ahead_of_a_bad_mark(self):
        self.write([voice(100)], rate=7999)
        self.marks.write_text("1 100 1 keep\n")
        self.assert_refused("the sample rate: out of range", flags=["--marks", self.marks])

    def test_repairs_are_held_at_the_peak_level(self):
        self.write([with_spikes()], rate=48000)
        run = self.run_caller(flags=["--peak-level", "4000"])
        self.assertEqual((run.returncode, run.stdout.splitlines()), (0, [
            "channel 1, 0.208 s, sample 10000, length 1: click, mended",
            "channel 1, 0.215 s, sample 10300, length 1: click, mended up to the peak level",
            "channel 1, 0.312 s, sample 15000, length 1: click, mended up to the peak level",
        ]))
        expected = plain()
        expected[10000], expected[10300], expected[15000] = 3897, 4000, -4000
        self.assertEqual(self.read(), [expected])

    def test_the_peak_level_is_for_all_channels_with_or_without_marks(self):
        self.write_knock_and_spikes()
        self.marks.write_text("1 10000 240 click\n")
        level, marks = ["--peak-level", "5000"], ["--marks", self.marks]
        for flags in [level + marks, marks + level]:
            self.assertEqual(self.run_caller(flags=flags).stdout.count("up to the peak level\n"), 2)
            left, right = self.read()
            self.assertEqual((max(map(abs, left[10000:10240])), right[10300]), (5000, 5000))
            self.result.unlink()

    def test_a_capped_line_says_which_level_held_it(self):
        self.write([[max(-30000, min(5 * sample, 30000)) for sample in plain()[:4800]]], rate=48000)
        for flags, ending in [([], "full scale"), (["--peak-level", "32767"], "the peak level"),
                              (["--peak-level", "30001"], "the peak level")]:
            lines = self.run_caller(flags=flags).stdout.splitlines()
            self.assertEqual({line.partition("mended")[2] for line in lines} - {""}, {f" up to {ending}"})
            self.result.unlink()

    def test_peaks_that_holding_would_not_change_have_no_headroom(self):
        self.write([[max(-6000, min(sample, 6000)) for sample in plain()]], rate=48000)
        for level in ["1", "5000", "6000"]:
            lines = self.run_caller(flags=["--peak-level", level]).stdout.splitlines()
            self.assertEqual([line.partition(": ")[2] for line in lines],
                             ["clipped peak, left alone: no headroom"] * 280)
            self.assertEqual(self.result.read_bytes(), self.source.read_bytes())
            self.result.unlink()

    def test_a_peak_level_that_cannot_be_used_gets_the_usage(self):
        self.write([with_spikes()], rate=48000)
        bad = [["--peak-level", word] for word in ["0", "32768", "4000x", "-1", "", "4000.0", str(2**64 + 1)]]
        for flags in bad + [["--peak-level"], ["--peak-level", "4000"] * 2]:
            run = self.run_caller(flags=flags)
            self.assertEqual((run.returncode, run.stdout), (2, ""), flags)
            self.assertIn("usage:", run.stderr)
            self.assertFalse(self.result.exists())
        for flags in [["--peak-level"], ["--peak-level", "4000"] * 2]:
            self.assertEqual(subprocess.run([os.environ["MEND_WAV"], *flags], capture_output=True).returncode, 2)
