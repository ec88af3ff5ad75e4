"""Runs the built program with the default restarts, and reads the hours that its plan saves."""

import os
import re
import subprocess

FOLDER = os.path.join(os.path.dirname(os.path.abspath(__file__)), "..", "example")
EXAMPLE = [f"{FOLDER}/stations.csv", f"{FOLDER}/trips.csv", "--fleet=90", "--express=6:30", "--express=9:25"]
MARGIN = 0.5  # The search may fall this many hours short.


def saving(*arguments):
    report = subprocess.run([os.environ["PROGRAM"], *arguments], check=True, stdout=subprocess.PIPE, text=True).stdout
    assert "This plan is overfull" not in report
    return 0 if report.startswith("The old plan stays") else float(re.search(r"riders (\S+) hours", report)[1])
