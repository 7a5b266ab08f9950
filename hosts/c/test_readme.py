"""Runs README.md's console examples in order, in an empty folder, and compares what they print."""

import os
import re
import subprocess
import tempfile
import unittest
from pathlib import Path


class ReadmeTest(unittest.TestCase):
    def test_each_example_prints_what_is_shown(self):
        blocks = re.findall(r"```console\n(.*?)```", Path("README.md").read_text(), re.DOTALL)
        steps = re.split(r"^\$ ", "".join(blocks), flags=re.MULTILINE)[1:]
        self.assertTrue(steps)
        with tempfile.TemporaryDirectory() as folder:
            Path(folder, "hosts").symlink_to(Path("hosts").resolve())
            Path(folder, "dist").mkdir()
            Path(folder, "dist/mend_wav").symlink_to(Path(os.environ["MEND_WAV"]).resolve())
            for step in steps:
                command, _, shown = step.partition("\n")
                run = subprocess.run(command, shell=True, cwd=folder, capture_output=True, text=True)
                self.assertEqual((run.returncode, run.stdout, run.stderr), (0, shown, ""), command)
