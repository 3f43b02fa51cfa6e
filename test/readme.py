#!/usr/bin/env python3
"""Runs the example in README.md as it's shown."""

import os
import re
import subprocess
import unittest
from pathlib import Path

PROJECT = Path(__file__).resolve().parent.parent


def shown(language):
    """The text of the one block of code in that language."""
    [block] = re.findall(f"```{language}\n(.*?)```", (PROJECT / "README.md").read_text(), re.DOTALL)
    return block


class Example(unittest.TestCase):
    def test_the_office_is_the_file_that_it_names(self):
        self.assertEqual(shown("json"), (PROJECT / "examples/small.json").read_text())

    def test_the_command_prints_the_plan(self):
        _, *arguments = shown("sh").splitlines()[-1].split()
        command = [os.environ["PROGRAM"], *arguments]
        self.assertEqual(subprocess.check_output(command, cwd=PROJECT, text=True), shown("text"))


unittest.main()
