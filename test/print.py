#!/usr/bin/env python3
"""Prints the built page to PDF in Chromium, and measures what would reach the paper."""
import json
import re
import sys
import tempfile
import zlib

sys.dont_write_bytecode = True
from browser import page_with, run_chromium, skip_without_chromium

POINTS_PER_MM = 72 / 25.4
# Chromium rounds a page, and the place of what's on it, to a fraction of a point.
ROUNDING = 0.005


def opening(project):
    """HTML that opens the site with this project saved, or for a first visit if it's None."""
    save = f"localStorage['large-print'] = {json.dumps(json.dumps(project))};" if project else ""
    return f"<script>{save} location = '/'</script>"


def print_to_pdf(first_page):
    """Prints as the browser's own menu does."""
    with tempfile.TemporaryDirectory() as folder:
        path = f"{folder}/book.pdf"
        run_chromium(first_page, "--no-pdf-header-footer", f"--print-to-pdf={path}")
        with open(path, "rb") as pdf:
            return pdf.read()


# When a script calls print(), the browser takes the page as it is, before that script has returned.
PRESS_PRINT = """<iframe src="/" width="1200" height="800"></iframe><script>
  const pause = () => new Promise(resume => setTimeout(resume, 1000))
  onload = async () => {
    const site = frames[0], count = selector => site.document.querySelectorAll(selector).length
    site.print = () => document.title = `${count(".printout .sheet")} pages, ${count("dialog")} dialogs`
    for (const button of [".masthead .primary", "dialog .primary"]) {
      await pause()
      site.document.querySelector(button).click()
    }
  }
</script>"""


def check_button():
    title = re.search("<title>(.*)</title>", run_chromium(PRESS_PRINT, "--dump-dom"))
    assert title and title[1] == "23 pages, 0 dialogs", f"the Print button: {title}"


def page_contents(pdf):
    for number in re.findall(rb"/Contents (\d+) 0 R", pdf):
        start = pdf.index(b"stream\n", pdf.index(b"\n" + number + b" 0 obj")) + len(b"stream\n")
        yield zlib.decompressobj().decompress(pdf[start:]).decode("latin-1")


def measure(content):
    """The sizes on paper, in points, of a page's type and of its squares."""
    scales, type_sizes, squares = [1.0], [], []
    for words in map(str.split, content.splitlines()):
        operator = words[-1] if words else ""
        if operator == "q":
            scales.append(scales[-1])
        elif operator == "Q":
            scales.pop()
        elif operator == "cm":
            scales[-1] *= abs(float(words[0]))
        elif operator == "Tf":
            type_sizes.append(float(words[1]) * scales[-1])
        elif operator == "re" and abs(float(words[2]) - float(words[3])) < 0.01:
            squares.append(float(words[2]) * scales[-1])
    return type_sizes, squares


def check(name, project, pages, paper_mm, type_points, square_mm, blank=()):
    pdf = print_to_pdf(opening(project))
    boxes = re.findall(rb"/MediaBox \[0 0 ([\d.]+) ([\d.]+)\]", pdf)
    assert len(boxes) == pages, f"{name}: {len(boxes)} pages"
    for box in boxes:
        for printed, wanted in zip(box, paper_mm):
            assert abs(float(printed) - wanted * POINTS_PER_MM) < 1, f"{name}: a page is {box}"

    measured = [measure(content) for content in page_contents(pdf)]
    found = tuple(at for at, (sizes, _) in enumerate(measured) if not sizes)
    assert found == blank, f"{name}: the blank pages are {found}"
    smallest_type = min(size for sizes, _ in measured for size in sizes)
    # The only square shapes that aren't a grid's are the guides' maps, which are larger here.
    smallest_square = min(side for _, sides in measured for side in sides) / POINTS_PER_MM
    print(f"{name}: {pages} pages, {smallest_type:.4f} pt type, {smallest_square:.4f} mm squares")
    assert abs(smallest_type - type_points) < ROUNDING and abs(smallest_square - square_mm) < ROUNDING


# The page's title goes in the PDF, and shows that the notice was up.
FAIL_TO_SAVE = """
  Storage.prototype.setItem = () => { throw new DOMException("", "QuotaExceededError") }
  setTimeout(() => {
    const title = document.querySelector(".settings input")
    title.value = "Mine"
    title.dispatchEvent(new Event("input", { bubbles: true }))
  }, 1000)
  setTimeout(() => document.title = document.body.innerText.includes("Dismiss") ? "Noticed" : "", 2000)
"""


def check_notice():
    pdf = print_to_pdf(page_with(FAIL_TO_SAVE))
    assert b"(Noticed)" in pdf, "there was no notice to leave out"
    sizes = [min(measure(content)[0]) for content in page_contents(pdf)]
    assert len(sizes) == 23 and min(sizes) > 18 - ROUNDING, f"with a notice, the smallest type is {sizes}"


def project_of(copies, **book_format):
    """A project of one small puzzle, many times over."""
    draft = {"title": "Farm", "grid": "CAT#\nO#OX\nWET#", "clues": "1a A\n3a B\n4a C\n1d D\n2d E"}
    items = [{"id": number, "draft": draft} for number in range(copies)]
    return {"title": "Farms", "format": book_format, "items": items, "next_id": copies}


skip_without_chromium()
check_button()
check_notice()
check("the samples", None, 23, (210, 297), 18, 12)
check("US Letter", project_of(1, paper="letter", smallest_type=20, smallest_square=15), 8, (215.9, 279.4), 20, 15)
check("landscape", project_of(1, paper="custom", custom_width=333, custom_height=201), 8, (333, 201), 18, 12)
check("10 in front", {**project_of(1), "pages_in_front": 10}, 8, (210, 297), 18, 12)
check("999 in front", {**project_of(1), "pages_in_front": 999}, 9, (210, 297), 18, 12, blank=(0,))
# That's 11 pages at the front, with 12 puzzles to a page of contents. Then there are 200 of
# puzzles, 2 of divider, and 25 with four solutions each.
check("a long book", project_of(100), 238, (210, 297), 18, 12)
