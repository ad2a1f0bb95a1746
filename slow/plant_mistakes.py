#!/usr/bin/env python3
"""Plants each mistake of mistakes.txt in a copy of the project, and sees that it's caught.

Run it when the tests and proofs pass. With an argument, it plants those whose titles contain it.
"""
import shutil
import subprocess
import sys
import tempfile
from pathlib import Path

project = Path(__file__).resolve().parent.parent


def stet(folder, *arguments):
    run = subprocess.run(
        ["stet", *arguments], cwd=folder, text=True, stdout=subprocess.PIPE, stderr=subprocess.STDOUT
    )
    return run.returncode == 0, run.stdout


def with_edits(source, lines):
    texts = [line[2:].replace("\\n", "\n") for line in lines]
    for old, new in zip(texts[::2], texts[1::2]):
        if source.count(old) != 1:
            sys.exit(f"This has to be in its file just once: {old}")
        source = source.replace(old, new)
    return source


def is_caught(folder, file, edits, check):
    command, target, *names = check.split()
    arguments = [command, f"site/src/{target}", *names]
    passes, output = stet(folder, *arguments)
    if not passes:
        sys.exit(f"`{check}` fails without the mistake:\n{output}")

    path = folder / "site/src" / file
    source = path.read_text()
    path.write_text(with_edits(source, edits))
    compiles, output = stet(folder, "check")
    if not compiles:
        sys.exit(f"The mistake doesn't compile:\n{output}")

    passes, _ = stet(folder, *arguments)
    path.write_text(source)
    return not passes


def main(wanted=""):
    missed = 0
    with tempfile.TemporaryDirectory() as temporary:
        folder = Path(temporary) / "project"
        shutil.copytree(project, folder, ignore=shutil.ignore_patterns(".git", "tmp", "dist"))
        for mistake in (project / "slow/mistakes.txt").read_text().split("\n\n")[1:]:
            title, file, *edits, check = mistake.splitlines()
            if wanted in title:
                caught = is_caught(folder, file, edits, check)
                print("caught" if caught else "MISSED", title, flush=True)
                missed += not caught
    return 1 if missed else 0


sys.exit(main(*sys.argv[1:]))
