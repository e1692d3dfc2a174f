#!/usr/bin/env python3
"""Plants each mistake in mistakes.txt in a copy of the project, and sees that it's caught.

Run it from the project's top. Any arguments are words that pick mistakes by their titles.
"""
import shutil
import subprocess
import sys
import tempfile
from pathlib import Path


def mistakes():
    for entry in Path("slow/mistakes.txt").read_text().split("\n\n"):
        lines = [line for line in entry.splitlines() if not line.startswith("#")]
        if lines:
            title, where, right, wrong = lines
            file, catcher = where.split(", caught by ")
            yield title, file.removeprefix("in "), catcher, right[2:], wrong[2:]


def passes(project, *command):
    return subprocess.run(["stet", *command], cwd=project, capture_output=True).returncode == 0


def command_for(catcher):
    if catcher == "a proof":
        return ["prove", "--time-limit", "60"]
    return ["test", f"site/src/{catcher}"]


def outcome(project, file, catcher, right, wrong):
    path = project / "site/src" / file
    original = path.read_text()
    if original.count(right) != 1:
        return "STALE"
    path.write_text(original.replace(right, wrong))
    try:
        compiles = passes(project, "check")
        if catcher == "the compiler":
            return "MISSED" if compiles else "caught"
        if not compiles:
            return "STALE"
        return "MISSED" if passes(project, *command_for(catcher)) else "caught"
    finally:
        path.write_text(original)


def main(words):
    chosen = [it for it in mistakes() if not words or any(word in it[0] for word in words)]
    with tempfile.TemporaryDirectory() as folder:
        project = Path(folder) / "project"
        shutil.copytree(".", project, ignore=shutil.ignore_patterns(".git", "tmp", "out", "dist"))
        # A check that fails anyway would seem to catch everything.
        for catcher in sorted({it[2] for it in chosen} - {"the compiler"}):
            if not passes(project, *command_for(catcher)):
                sys.exit(f"With no mistake planted, this already fails: {catcher}")

        caught = 0
        for title, *mistake in chosen:
            result = outcome(project, *mistake)
            caught += result == "caught"
            print(f"{result:6} {title}", flush=True)

    print(f"{caught} of {len(chosen)} were caught.")
    return 0 if caught == len(chosen) else 1


if __name__ == "__main__":
    sys.exit(main(sys.argv[1:]))
