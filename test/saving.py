#!/usr/bin/env python3
"""Tries saving a template with what a simulated machine doesn't have: a named pipe, and output to a
full disk. Each check has an empty folder, and makes the files that it needs."""
import os
import tempfile
from contextlib import contextmanager
from pathlib import Path

from puzzles import drawing, finish, rectangle, run, start

BOX = drawing(rectangle(3, 3))


@contextmanager
def folder_with_box():
    before = Path.cwd()
    with tempfile.TemporaryDirectory() as folder:
        os.chdir(folder)
        Path("box").write_text(BOX)
        try:
            yield
        finally:
            os.chdir(before)


def check_pipe(is_linked_late):
    """A drawing may come from a pipe. If the template's name has come to lead to the other drawing
    by the time that the search is over, that drawing is kept."""
    with folder_with_box():
        os.mkfifo("pipe")
        process = start("box", "pipe", template="t.svg")
        with open("pipe", "w") as pipe:
            if is_linked_late:
                Path("t.svg").symlink_to("box")
            pipe.write(BOX)
        exit_code, output, errors = finish(process)
        assert Path("box").read_text() == BOX and output.startswith("Cut 1")
        assert ("Wrote" in output) == (not is_linked_late)
        return exit_code, errors


def check_lost_output(file, is_saved, **options):
    """A template isn't lost with the output, and nor is the reason that there's none."""
    with folder_with_box(), open("/dev/full", "w") as full:
        exit_code, _, errors = run("box", "box", stdout=full, template=file, **options)
        assert exit_code == 3 and "the output is incomplete" in errors
        assert Path(file).exists() == is_saved
        return errors


assert check_pipe(is_linked_late=False) == (0, "")
assert check_pipe(is_linked_late=True) == (
    3, "dissect: the template would replace the drawing box\n")

if Path("/dev/full").exists():
    check_lost_output("t.svg", is_saved=True)
    assert "missing/t.svg: no such file" in check_lost_output("missing/t.svg", is_saved=False)
    assert check_lost_output("t.svg", is_saved=False, min_size=99).startswith(
        "dissect: no cut was found, so t.svg wasn't written\n")
