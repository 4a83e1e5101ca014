"""Runs the built program. A season is a dict, or the path of a file to be used just as it is."""
import json
import os
import subprocess
from pathlib import Path


def file_text(season):
    return season.read_text() if isinstance(season, Path) else json.dumps(season)


def run(season, *options, effort=None):
    Path("season.json").write_text(file_text(season))
    if effort is not None:
        options += ("--effort", str(effort))
    return subprocess.run([os.environ["PROGRAM"], *options, "season.json"], capture_output=True, text=True)


def clean_output(result):
    """What a run printed. It has to have succeeded, with nothing on standard error."""
    assert (result.returncode, result.stderr) == (0, ""), result.stderr
    return result.stdout
