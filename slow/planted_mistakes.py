#!/usr/bin/env python3
"""Plants each mistake in mistakes.txt in a copy of the project, and sees that it's caught.

Run it from the project's top. Any arguments are words that pick mistakes by their titles.
"""
import json
import shutil
import subprocess
import sys
import tempfile
from pathlib import Path


def mistakes():
    for entry in Path("slow/mistakes.txt").read_text().split("\n\n"):
        lines = [line for line in entry.splitlines() if not line.startswith("#")]
        if lines:
            title, where, right, wrong = lines
            file, catcher = where.split(", caught by ")
            yield title, file.removeprefix("in "), catcher, right[2:], wrong[2:]


def stet(project, *command):
    return subprocess.run(["stet", *command], cwd=project, capture_output=True, text=True)


def verdict(project, catcher):
    """Gives "passed", "failed", or "undecided" if the check was cut short."""
    if catcher != "a proof":
        command = ["check"] if catcher == "the compiler" else ["test", f"site/src/{catcher}"]
        return {0: "passed", 1: "failed"}.get(stet(project, *command).returncode, "undecided")

    # It searches as far as the gate does, with no clock, since after a mistake even sound proofs
    # have to be found again. A refusal has the same exit code as a search that was cut short.
    run = stet(project, "prove", "--thorough", "--time-limit", "none", "--json")
    if run.returncode == 0:
        return "passed"
    try:
        claims = json.loads(run.stdout).get("all_claims", [])
    except json.JSONDecodeError:
        return "undecided"
    reasons = [it["why"] for it in claims if it["outcome"] == "unproved"]
    is_refused = reasons and not any("time limit ended" in it for it in reasons)
    return "failed" if is_refused else "undecided"


def outcome(project, file, catcher, right, wrong):
    path = project / "site/src" / file
    original = path.read_text()
    if original.count(right) != 1:
        return "STALE"
    path.write_text(original.replace(right, wrong))
    try:
        if catcher != "the compiler" and verdict(project, "the compiler") != "passed":
            return "STALE"
        outcomes = {"passed": "MISSED", "failed": "caught", "undecided": "UNSURE"}
        return outcomes[verdict(project, catcher)]
    finally:
        path.write_text(original)
        # Proving drops the saved proofs that the mistake had no use for.
        shutil.copytree("proofs", project / "proofs", dirs_exist_ok=True)


def main(words):
    chosen = [it for it in mistakes() if not words or any(word in it[0] for word in words)]
    with tempfile.TemporaryDirectory() as folder:
        project = Path(folder) / "project"
        shutil.copytree(".", project, ignore=shutil.ignore_patterns(".git", "tmp", "out", "dist"))
        # A check that fails anyway would seem to catch everything.
        for catcher in sorted({it[2] for it in chosen}):
            if verdict(project, catcher) != "passed":
                sys.exit(f"With no mistake planted, this doesn't pass: {catcher}")

        caught = 0
        for title, *mistake in chosen:
            result = outcome(project, *mistake)
            caught += result == "caught"
            print(f"{result:6} {title}", flush=True)

    print(f"{caught} of {len(chosen)} were caught.")
    return 0 if caught == len(chosen) else 1


if __name__ == "__main__":
    sys.exit(main(sys.argv[1:]))
