"""Runs the built program, $PROGRAM, and reads what it prints."""
import json
import os
import re
import subprocess


def run(network, catalog, seconds=None):
    for name, value in [("network.json", network), ("catalog.json", {"sizes": catalog})]:
        with open(name, "w") as file:
            json.dump(value, file)
    command = [os.environ["PROGRAM"], "network.json", "catalog.json"]
    return subprocess.run(command, capture_output=True, text=True, timeout=seconds)


def expect_exit(code, network, catalog, seconds=None):
    """Returns what the program prints."""
    outcome = run(network, catalog, seconds)
    assert outcome.returncode == code, (outcome.returncode, outcome.stdout, outcome.stderr)
    return outcome.stdout


def table(paragraph, headings=1):
    """Returns the cells in each row of a report's table, after its lines of headings."""
    return [re.split(r"  +", line) for line in paragraph.strip().split("\n")[headings:]]
