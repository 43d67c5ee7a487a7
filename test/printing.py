#!/usr/bin/env python3
"""Prints each kind of file with Chromium, whose paper is US Letter unless a page asks for another."""
import html
import json
import os
import re
import shutil
import subprocess
import sys
import zlib
from pathlib import Path

from running import run, run_class

A4_MILLIMETERS = (210, 297)


def chromium(action, page):
    options = [
        "--headless",
        "--no-sandbox",  # It only opens our own pages, and its sandbox won't start for root.
        "--disable-gpu",
        "--disable-background-networking",
        f"--user-data-dir={Path('profile').resolve()}",
        action,
    ]
    command = ["chromium", *options, page.as_uri()]
    return subprocess.run(command, check=True, capture_output=True, timeout=120).stdout


def millimeters(points):
    return round(float(points) * 25.4 / 72)


def papers(pdf):
    """The size of each piece of paper, in millimeters."""
    boxes = re.findall(rb"/MediaBox \[0 0 ([\d.]+) ([\d.]+)\]", pdf)
    return [tuple(map(millimeters, box)) for box in boxes]


def drawings(pdf):
    """The left edge, top edge and width of each page's white background, in millimeters."""
    found = []
    for stream in re.findall(rb"/FlateDecode[^>]*>> stream\n(.*?)\nendstream", pdf, re.DOTALL):
        before, is_page, _ = zlib.decompress(stream).partition(b"\n0 0 840 1188 re\n")
        if is_page:
            to_points, placing = (line.split() for line in re.findall(rb"(.*) cm\n", before))
            dots = [float(placing[4]), float(placing[5]), 840 * float(placing[0])]
            found.append(tuple(millimeters(length * float(to_points[0])) for length in dots))
    return found


def expect_full_pages(name, count):
    page = Path(name).resolve()
    pdf = page.with_suffix(".pdf")
    chromium(f"--print-to-pdf={pdf}", page)
    printed, drawn = papers(pdf.read_bytes()), drawings(pdf.read_bytes())
    assert printed == [A4_MILLIMETERS] * count, f"{name} prints on {printed}"
    assert drawn == [(0, 0, 210)] * count, f"{name} is drawn at {drawn}"


MEASURE = """<script>
const measure = text => {
  const { x, y, width, height } = text.getBBox();
  return { words: text.textContent, left: x, right: x + width, middle: y + height / 2 };
};
const pages = [...document.querySelectorAll("body > svg")];
document.title = JSON.stringify(pages.map(page => [...page.querySelectorAll("text")].map(measure)));
</script>"""


def measure(name, script):
    """Runs a script after the file's pages, and returns the JSON that it leaves in the title."""
    page = Path("measured.html").resolve()
    source = Path(name).read_text("utf-8")
    page.write_text("<!doctype html><meta charset='utf-8'><title></title>" + source + script, "utf-8")
    title = re.search(r"<title>(.*?)</title>", chromium("--dump-dom", page).decode())[1]
    return json.loads(html.unescape(title))


def expect_names_to_fit(name, pupils):
    """As the browser really sets them, names stay in the margins and clear of their neighbors."""
    shown = []
    for texts in measure(name, MEASURE):
        for text in texts:
            words = text["words"].removeprefix("Name: ")
            if words not in pupils:
                continue
            shown.append(words)
            assert 28 <= text["left"] and text["right"] <= 812, text
            for other in texts:
                if other is not text and abs(other["middle"] - text["middle"]) < 12:
                    assert other["right"] <= text["left"] or text["right"] <= other["left"], text
    assert shown == pupils, f"{name} shows {shown}"


# A text's box leaves out its accents, so this paints each page with and without a name, and compares.
PAINT = """<script>
const [across, down] = [840, 1188];
const paint = (page, at, font, change) => {
  const copy = page.cloneNode(true), image = new Image();
  copy.setAttribute("width", across);
  copy.setAttribute("height", down);
  copy.style.fontFamily = font;
  change(copy.querySelectorAll("[textLength]")[at]);
  image.src = "data:image/svg+xml," + encodeURIComponent(new XMLSerializer().serializeToString(copy));
  return image;
};
const greens = image => {
  const canvas = new OffscreenCanvas(across, down).getContext("2d");
  canvas.drawImage(image, 0, 0);
  const { data } = canvas.getImageData(0, 0, across, down);
  return (x, y) => data[4 * (y * across + x) + 1];
};
const compare = ({ words, middle, images }) => {
  const [drawn, nameless, uncut] = images.map(greens);
  let [left, top, right, bottom, is_whole, is_clear] = [across, down, 0, 0, true, true];
  for (let y = 0; y < down; y++) for (let x = 0; x < across; x++) {
    is_whole &&= drawn(x, y) == uncut(x, y);
    if (drawn(x, y) == nameless(x, y)) continue;
    [left, right] = [Math.min(left, x), Math.max(right, x + 1)];
    [top, bottom] = [Math.min(top, y), Math.max(bottom, y + 1)];
  }
  for (let y = top; y < bottom; y++) for (let x = left; x < right; x++) is_clear &&= nameless(x, y) > 230;
  return { words, middle, left, top, right, bottom, is_whole, is_clear };
};
const changes = [name => {}, name => name.remove(), name => name.ownerSVGElement.style.overflow = "visible"];
const names = ["", "DejaVu Sans"].flatMap(font => [...document.querySelectorAll("body > svg")].flatMap(page =>
  [...page.querySelectorAll("[textLength]")].map((name, at) => ({
    words: name.textContent,
    middle: name.closest(".pupil")?.querySelector("circle").cy.baseVal.value ?? null,
    images: changes.map(change => paint(page, at, font, change)),
  }))));
onload = () => document.title = JSON.stringify(names.map(compare));
</script>"""


def expect_ink_to_fit(name, pupils, ordinary):
    """In each font, a name's ink is in its own row and on nothing else. Ordinary ones are whole."""
    inks = measure(name, PAINT)
    assert [ink["words"].removeprefix("Name: ") for ink in inks] == pupils * 2, name
    for pupil, ink in zip(pupils * 2, inks):
        assert 28 <= ink["left"] < ink["right"] <= 812 and 28 <= ink["top"], (name, ink)
        assert ink["is_clear"], (name, ink)
        assert ink["is_whole"] or pupil not in ordinary, (name, ink)
        if ink["middle"] is not None:
            assert ink["middle"] - 12 <= ink["top"] and ink["bottom"] <= ink["middle"] + 12, (name, ink)


if not shutil.which("chromium"):
    Path(os.environ["SKIP_FILE"]).write_text("Chromium isn't installed")
    sys.exit()

for name in run("--seed 1"):
    expect_full_pages(name, 1)

# The last three letters are far wider than the program guesses.
awkward = ["Zoë O'Neil  <Z&Z>", "محمد عبد الله"] + [letter * 30 for letter in "W李😀Ǆ‱﷽"]
full_class = awkward + [f"Pupil {n}" for n in range(len(awkward), 40)]
for pupils in (["Jo"], full_class):
    marks, keys, sheets = run_class("class.txt", pupils, "--seed 1")[-3:]
    for name, count in ((marks, 1), (keys, len(pupils)), (sheets, len(pupils))):
        expect_full_pages(name, count)

for name in (marks, keys, sheets):
    expect_names_to_fit(name, full_class)

ordinary = ["Ann", "Nguyễn", "Ấn", "A\u0302\u0301n", "ĨẨẪẲẴỆǺ Çşyjĩ", "j" + "W" * 28 + "Ĩ"]
stacked = ["Z" + "\u0301\u0308\u0303" * 8 + "oe", "Z" + "\u0323\u0330" * 20 + "oe", "Zo" + "\u0489" * 40]
pupils = ordinary + stacked + ["Di"]
for name in run_class("class.txt", pupils, "--seed 1")[-3:]:
    expect_ink_to_fit(name, pupils, ordinary)
