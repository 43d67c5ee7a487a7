"""Starts the built program for the scripts, and reads the pages that it saves."""
import os
import re
import subprocess
import xml.etree.ElementTree as ElementTree
from pathlib import Path

SVG = "{http://www.w3.org/2000/svg}"


def run(options):
    """Saves in the folder "out", and returns the printed lines."""
    command = [os.environ["PROGRAM"], "out", *options.split()]
    return subprocess.check_output(command, encoding="utf-8").splitlines()


def run_class(list_name, lines, options):
    Path(list_name).write_text("".join(line + "\n" for line in lines), "utf-8")
    return run(f"--class {list_name} {options}")


def read_page(path):
    """Parsing also shows that the page is well formed."""
    return ElementTree.parse(path)


def read_booklet(path):
    body = re.search(r"<body>.*</body>", Path(path).read_text("utf-8"), re.DOTALL)[0]
    return list(ElementTree.fromstring(body))


def words(element):
    return [text.text for text in element.iter(SVG + "text")]


def groups(page, kind):
    """The words in each group of this class."""
    return [words(group) for group in page.iter(SVG + "g") if group.get("class") == kind]
