#!/usr/bin/env python3
"""Runs the scripts that check the verdict for many more rounds than the gate does, which takes some
minutes. It runs $PROGRAM, or else tmp/main."""
import subprocess
from pathlib import Path

TESTS = Path(__file__).resolve().parent.parent / "test"

subprocess.run([TESTS / "planted.py", "600"], check=True)
subprocess.run([TESTS / "second_opinion.py", "150"], check=True)
