#!/usr/bin/env python3
"""Prints the specification to PDFs, and reads them back. A page test can't see where pages break."""
import base64
import json
import os
import sys
import unicodedata

sys.dont_write_bytecode = True
from printing import chromium, pdf

PAPERS = {"A4": (8.27, 11.69), "Letter": (8.5, 11)}
faults = []


def click(tab, label):
    tab.run(f"""[...document.querySelectorAll("button, [role=tab] b")]
        .find(it => it.textContent.trim() == {json.dumps(label)}).click()""")


def shown(tab, selector):
    return tab.run(f"[...document.querySelectorAll({json.dumps(selector)})].map(it => it.innerText)")


def rows_of(tab, title):
    return shown(tab, f"article table[aria-label='{title}'] tbody tr")


def squeezed(text):
    return "".join(unicodedata.normalize("NFKC", text).split())


def finish(tab, game):
    tab.run(f"localStorage.setItem('project', {json.dumps(json.dumps(game))})")
    tab.load()
    click(tab, "Request")
    click(tab, "Finish the request")


def check(tab, name, game):
    """Finishes a game, and expects all that the page shows of it to be readable on each paper."""
    finish(tab, game)
    rows, lines = shown(tab, "article tr"), shown(tab, "article :is(p, h2, h3, dl > div, li)")
    assert rows and lines
    for paper, (width, height) in PAPERS.items():
        printed = tab.call("Page.printToPDF", paperWidth=width, paperHeight=height)
        letters = pdf.letters_of(base64.b64decode(printed["data"]))
        readable = [it for it in letters if not it.is_covered and not it.is_cut_off]

        # A row is painted cell by cell, and the rest is read from the top down.
        downward = sorted(readable, key=lambda it: (it.page, -round(it.box.bottom)))
        for wanted, found in [(rows, readable), (lines, downward)]:
            unread = squeezed("".join(it.text for it in found))
            for text in wanted:
                _, match, rest = unread.partition(squeezed(text))
                if match:
                    unread = rest
                else:
                    faults.append(f"{name}, on {paper}: can't read {' '.join(text.split())[:80]!r}")


def part(number, name, design, shared=0, per_player=0):
    need = {"shared": shared, "per_player": per_player, "exceptions": []}
    return {"id": number, "name": name, "design": design, "need": need, "is_in_colors": per_player > 0}


BITS = {"bits": {"stet_version": 2, "material": "wood", "length": 16, "width": 16, "thickness": 16}}
TOKENS = {"tokens": {"shape": "round", "width": 20, "height": 20, "thickness": "standard"}}


def check_known_games(tab, example):
    check(tab, "The example", example)
    assert "Please quote for" in shown(tab, "article h3")

    names = ["Workers", "Houses", "Roads", "Discs", "Pawns"]
    bits = [part(10 + i, name, BITS, per_player=1) for i, name in enumerate(names)]
    check(tab, "Seven colors", {**example, "color_count": 7, "parts": example["parts"] + bits})
    colors = rows_of(tab, "Pieces by color")
    assert len(colors) == 42 and colors[-1].split() == ["Pawns", "Orange", "1"]
    assert shown(tab, "article h3")[1:3] == ["Pieces by color", "Sample sheets for each game"]

    tokens = [part(number, f"Token {number}", TOKENS, shared=4) for number in range(1, 61)]
    check(tab, "Sixty parts", {"title": "Tokens", "designer": "Ada", "email": "ada@example.com", "parts": tokens})
    assert len(rows_of(tab, "Components in each game")) == 60


def check_every_break(tab, example):
    """Each part pushes the rest down by a row, so the breaks pass through all that follows."""
    notes = "\n".join(f"Note {i}: " + "linen finish on every face, " * i**2 for i in range(1, 7))
    for count in range(40):
        # Some names take several lines, and some parts also lengthen the table of colors.
        extra = [
            part(10 + i, f"Part {i}" + " with a long name" * (4 if i % 9 == 4 else 0), BITS, 1, int(i % 13 == 6))
            for i in range(count)
        ]
        check(tab, f"{count} more parts", {**example, "parts": example["parts"] + extra, "notes": notes})

    many = [part(number, f"Part {number}", BITS, 1, 1) for number in range(1, 41)]
    check(tab, "Many pages", {**example, "color_count": 12, "parts": many, "notes": "Matte. " * 2000})


def main():
    with chromium.open_tab(os.environ["SITE"]) as tab:
        tab.call("Emulation.setDeviceMetricsOverride", width=1280, height=800, deviceScaleFactor=1, mobile=False)
        click(tab, "Fold it in six")
        example = json.loads(tab.run("localStorage.getItem('project')"))
        check_known_games(tab, example)
        check_every_break(tab, example)
    sys.exit("\n".join(faults) or None)


if __name__ == "__main__":
    main()
