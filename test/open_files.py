#!/usr/bin/env python3
"""Uses the dialog while files are still being read, which a page test can't do, since it waits for them."""
import json
import re
import sys

sys.dont_write_bytecode = True
from browser import page_with, run_chromium, skip_without_chromium


def source(path):
    with open(path) as file:
        return file.read()


def check(name):
    """Runs one of the checks in open_files.js, on a first visit."""
    script = f"const samples = {json.dumps(source('site/src/puzzles/sample.txt'))}\n{source('test/open_files.js')}"
    flags = ["--dump-dom", "--virtual-time-budget=600000", "--window-size=1280,1000"]
    page = run_chromium(page_with(f"{script}\nrun({name})"), *flags)
    outcome = re.search("<title>(.*)</title>", page)[1]
    print(f"{name}: {outcome}")
    return outcome == "passed"


skip_without_chromium()
sys.exit(not all([check(name) for name in ["addWaitsForAllOfThem", "cancelDropsThemAll", "agreesWithAList"]]))
