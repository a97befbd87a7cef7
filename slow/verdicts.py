#!/usr/bin/env python3
"""Runs the scripts that check the verdict, the pictures and the templates for many more rounds than
the gate does, which takes some minutes. It runs $PROGRAM, or else tmp/main."""
import subprocess
import tempfile
from pathlib import Path

TESTS = Path(__file__).resolve().parent.parent / "test"

subprocess.run([TESTS / "planted.py", "600"], check=True)
subprocess.run([TESTS / "second_opinion.py", "150"], check=True)
with tempfile.TemporaryDirectory() as folder:
    subprocess.run([TESTS / "pictures.py", "1000"], check=True, cwd=folder)
    subprocess.run([TESTS / "template.py", "2000"], check=True, cwd=folder)
