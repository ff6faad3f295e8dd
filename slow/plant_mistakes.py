#!/usr/bin/env python3
"""Plants each mistake of mistakes.toml in a copy of the project, and fails if one goes unnoticed.

Run it from the project's top. With arguments, it plants only those whose names contain one.
"""
import functools
import shutil
import subprocess
import sys
import tempfile
import tomllib
from pathlib import Path


def run(command, folder):
    return subprocess.run(command, cwd=folder, capture_output=True, text=True, timeout=1800)


def check_for(mistake):
    if "proof" in mistake:
        return ("stet", "prove", mistake["proof"])

    if "script" in mistake:
        return ("sh", "-c", f"stet build && SITE=site/tmp/site test/{mistake['script']}")

    return ("stet", "test", "--thorough", "--only", mistake["test"])


@functools.cache
def passes_untouched(check, project):
    return run(check, project).returncode == 0


def outcome_of(mistake, project):
    path, check = project / "site/src" / mistake["file"], check_for(mistake)
    original = path.read_text()
    if original.count(mistake["right"]) != 1:
        return "STALE, since its line isn't there exactly once"

    if not passes_untouched(check, project):
        return "STALE, since its check fails without it"

    path.write_text(original.replace(mistake["right"], mistake["wrong"]))
    try:
        # Code that doesn't compile would fail any check.
        if run(["stet", "check"], project).returncode == 1:
            return "STALE, since it doesn't compile"

        return "MISSED" if run(check, project).returncode == 0 else "caught"
    finally:
        path.write_text(original)


def main():
    mistakes = tomllib.loads(Path("slow/mistakes.toml").read_text())
    words = sys.argv[1:] or [""]
    outcomes = []
    with tempfile.TemporaryDirectory() as folder:
        project = Path(folder) / "project"
        shutil.copytree(".", project, ignore=shutil.ignore_patterns(".git", "tmp", "out", "dist"))
        for name, mistake in mistakes.items():
            if any(word in name for word in words):
                outcomes.append(outcome_of(mistake, project))
                print(f"{name}: {outcomes[-1]}", flush=True)

    print(f"{outcomes.count('caught')} of {len(outcomes)} were caught.")
    return 0 if set(outcomes) == {"caught"} else 1


sys.exit(main())
