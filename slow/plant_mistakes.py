#!/usr/bin/env python3
"""Plants each mistake of mistakes.txt in a copy of the project, and fails if its tests miss one.

With arguments, it plants only the mistakes whose entries contain one of them.
"""
import shutil
import subprocess
import sys
import tempfile
from pathlib import Path

PROJECT = Path(__file__).resolve().parent.parent


def read_mistakes():
    for entry in (PROJECT / "slow/mistakes.txt").read_text().split("\n\n"):
        lines = [line for line in entry.splitlines() if not line.startswith("#")]
        if lines and any(word in entry for word in sys.argv[1:] or [""]):
            heading, right, wrong = lines
            file, tests = heading.split(": ")
            yield file, tests.split(), right[2:], wrong[2:]


def run_tests(copy, tests):
    command = ["stet", "test", *(f"site/src/{name}.tests" for name in tests)]
    return subprocess.run(command, cwd=copy, capture_output=True, text=True)


def outcome_of(copy, file, tests, right, wrong):
    path = copy / f"site/src/{file}.stet"
    source = path.read_text()
    if source.count(right) != 1:
        return "OUT OF DATE"
    if run_tests(copy, tests).returncode != 0:
        return "FAILS ALREADY"

    path.write_text(source.replace(right, wrong))
    run = run_tests(copy, tests)
    path.write_text(source)
    if run.returncode == 0:
        return "MISSED"
    return "caught" if "test: FAILED at" in run.stdout + run.stderr else "DOESN'T COMPILE"


def main():
    outcomes = []
    with tempfile.TemporaryDirectory() as folder:
        copy = Path(folder) / "project"
        shutil.copytree(PROJECT, copy, ignore=shutil.ignore_patterns(".git", "tmp", "out", "dist"))
        for file, tests, right, wrong in read_mistakes():
            outcomes.append(outcome_of(copy, file, tests, right, wrong))
            print(f"{outcomes[-1]}: {file}: {right} -> {wrong}", flush=True)

    caught = outcomes.count("caught")
    print(f"{caught} of {len(outcomes)} mistakes were caught.")
    return 0 if 0 < caught == len(outcomes) else 1


if __name__ == "__main__":
    sys.exit(main())
