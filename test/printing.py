#!/usr/bin/env python3
"""Prints each kind of file with Chromium, whose paper is US Letter unless a page asks for another."""
import html
import json
import os
import re
import shutil
import subprocess
import sys
import zlib
from pathlib import Path

A4_MILLIMETERS = (210, 297)


def chromium(action, page):
    options = [
        "--headless",
        "--no-sandbox",  # It only opens our own pages, and its sandbox won't start for root.
        "--disable-gpu",
        "--disable-background-networking",
        f"--user-data-dir={Path('profile').resolve()}",
        action,
    ]
    command = ["chromium", *options, page.as_uri()]
    return subprocess.run(command, check=True, capture_output=True, timeout=120).stdout


def millimeters(points):
    return round(float(points) * 25.4 / 72)


def papers(pdf):
    """The size of each piece of paper, in millimeters."""
    boxes = re.findall(rb"/MediaBox \[0 0 ([\d.]+) ([\d.]+)\]", pdf)
    return [tuple(map(millimeters, box)) for box in boxes]


def drawings(pdf):
    """The left edge, top edge and width of each page's white background, in millimeters."""
    found = []
    for stream in re.findall(rb"/FlateDecode[^>]*>> stream\n(.*?)\nendstream", pdf, re.DOTALL):
        before, is_page, _ = zlib.decompress(stream).partition(b"\n0 0 840 1188 re\n")
        if is_page:
            to_points, placing = (line.split() for line in re.findall(rb"(.*) cm\n", before))
            dots = [float(placing[4]), float(placing[5]), 840 * float(placing[0])]
            found.append(tuple(millimeters(length * float(to_points[0])) for length in dots))
    return found


def expect_full_pages(name, count):
    page = Path(name).resolve()
    pdf = page.with_suffix(".pdf")
    chromium(f"--print-to-pdf={pdf}", page)
    printed, drawn = papers(pdf.read_bytes()), drawings(pdf.read_bytes())
    assert printed == [A4_MILLIMETERS] * count, f"{name} prints on {printed}"
    assert drawn == [(0, 0, 210)] * count, f"{name} is drawn at {drawn}"


MEASURE = """<script>
const measure = text => {
  const { x, y, width, height } = text.getBBox();
  return { words: text.textContent, left: x, right: x + width, middle: y + height / 2 };
};
const pages = [...document.querySelectorAll("body > svg")];
document.title = JSON.stringify(pages.map(page => [...page.querySelectorAll("text")].map(measure)));
</script>"""


def expect_names_to_fit(name, pupils):
    """As the browser really sets them, names stay in the margins and clear of their neighbors."""
    page = Path("measured.html").resolve()
    source = Path(name).read_text("utf-8")
    page.write_text("<!doctype html><meta charset='utf-8'><title></title>" + source + MEASURE, "utf-8")
    title = re.search(r"<title>(.*?)</title>", chromium("--dump-dom", page).decode())[1]
    shown = []
    for texts in json.loads(html.unescape(title)):
        for text in texts:
            words = text["words"].removeprefix("Name: ")
            if words not in pupils:
                continue
            shown.append(words)
            assert 28 <= text["left"] and text["right"] <= 812, text
            for other in texts:
                if other is not text and abs(other["middle"] - text["middle"]) < 12:
                    assert other["right"] <= text["left"] or text["right"] <= other["left"], text
    assert shown == pupils, f"{name} shows {shown}"


def run(*options):
    command = [os.environ["PROGRAM"], "out", "--seed", "1", *options]
    return subprocess.check_output(command, encoding="utf-8").splitlines()


if not shutil.which("chromium"):
    Path(os.environ["SKIP_FILE"]).write_text("Chromium isn't installed")
    sys.exit()

for name in run():
    expect_full_pages(name, 1)

# The last three letters are far wider than the program guesses.
awkward = ["Zoë O'Neil  <Z&Z>", "محمد عبد الله"] + [letter * 30 for letter in "W李😀Ǆ‱﷽"]
full_class = awkward + [f"Pupil {n}" for n in range(len(awkward), 40)]
for pupils in (["Jo"], full_class):
    Path("class.txt").write_text("\n".join(pupils), "utf-8")
    marks, keys, sheets = run("--class", "class.txt")[-3:]
    for name, count in ((marks, 1), (keys, len(pupils)), (sheets, len(pupils))):
        expect_full_pages(name, count)

for name in (marks, keys, sheets):
    expect_names_to_fit(name, full_class)
