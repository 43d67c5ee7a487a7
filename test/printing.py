#!/usr/bin/env python3
"""Prints both pages with Chromium, whose paper is US Letter unless a page asks for another."""
import os
import re
import shutil
import subprocess
import sys
from pathlib import Path

A4_MILLIMETERS = (210, 297)


def papers(page):
    """The size of each piece of paper that the page takes, in millimeters."""
    pdf = page.with_suffix(".pdf")
    options = [
        "--headless",
        "--no-sandbox",  # It only opens our own pages, and its sandbox won't start for root.
        "--disable-gpu",
        "--disable-background-networking",
        f"--user-data-dir={Path('profile').resolve()}",
        f"--print-to-pdf={pdf}",
    ]
    subprocess.run(["chromium", *options, page.as_uri()], check=True, capture_output=True, timeout=120)
    boxes = re.findall(rb"/MediaBox \[0 0 ([\d.]+) ([\d.]+)\]", pdf.read_bytes())
    return [tuple(round(float(points) * 25.4 / 72) for points in box) for box in boxes]


if not shutil.which("chromium"):
    Path(os.environ["SKIP_FILE"]).write_text("Chromium isn't installed")
    sys.exit()

key, sheet = subprocess.check_output([os.environ["PROGRAM"], "out", "--seed", "1"], text=True).split()
for name in (key, sheet):
    printed = papers(Path(name).resolve())
    assert printed == [A4_MILLIMETERS], f"{name} prints on {printed}"
