"""Finds the letters in one of Chromium's PDFs, and which of them can be read."""
import collections
import dataclasses
import re
import zlib

Box = collections.namedtuple("Box", "left bottom right top")


@dataclasses.dataclass
class Letter:
    text: str
    page: int
    box: Box
    is_cut_off: bool
    is_covered: bool = False


def shared(a, b):
    return Box(*map(max, a[:2], b[:2]), *map(min, a[2:], b[2:]))


def area(box):
    return max(box.right - box.left, 0) * max(box.top - box.bottom, 0)


def box_round(points, matrix):
    a, b, c, d, e, f = matrix
    xs, ys = zip(*((a * x + c * y + e, b * x + d * y + f) for x, y in points))
    return Box(min(xs), min(ys), max(xs), max(ys))


def times(first, then):
    (a, b, c, d, e, f), (g, h, i, j, k, l) = first, then
    return (a * g + b * i, a * h + b * j, c * g + d * i, c * h + d * j,
            e * g + f * i + k, e * h + f * j + l)


def references(pattern, source):
    return re.findall(r"(\d+) 0 R", re.search(pattern, source, re.S)[1])


def stream(source):
    head, _, body = source.removesuffix("\nendstream").partition("stream\n")
    return zlib.decompress(body.encode("latin1")).decode("latin1") if "/FlateDecode" in head else body


def read_font(source, objects):
    """Gives each glyph's text and its width in ems."""
    table = stream(objects[references(r"/ToUnicode (\d+ 0 R)", source)[0]])
    texts = {}
    for line in table.partition("endcodespacerange")[2].splitlines():
        if codes := re.findall(r"<(\w+)>", line):
            text = bytes.fromhex(codes[-1]).decode("utf-16-be")
            for i, glyph in enumerate(range(int(codes[0], 16), int(codes[-2], 16) + 1)):
                texts[glyph] = text[:-1] + chr(ord(text[-1]) + i)

    metrics = objects[references(r"/DescendantFonts \[(.*?)\]", source)[0]]
    usual = re.search(r"/DW ([\d.]+)", metrics)
    widths = collections.defaultdict(lambda: float(usual[1]) if usual else 1000)
    spans = r"(\d+) (?:\[(.*?)\]|(\d+) ([\d.]+))"
    for first, listed, last, width in re.findall(spans, metrics.partition("/W [")[2].split("\n")[0]):
        each = listed.split() or [width] * (int(last) - int(first) + 1)
        widths.update(enumerate(map(float, each), int(first)))
    return {glyph: (text, widths[glyph] / 1000) for glyph, text in texts.items()}


def read_page(number, source, objects):
    fonts = {
        name: read_font(objects[font], objects)
        for name, font in re.findall(r"(/F\d+) (\d+) 0 R", source)
    }
    clip = Box(*map(float, re.search(r"/MediaBox \[(.*?)\]", source)[1].split()))
    matrix, saved, path, operands, letters = (1, 0, 0, 1, 0, 0), [], [], [], []
    by_line = collections.defaultdict(list)

    def paint(box):
        for (bottom, top), row in by_line.items():
            if box.bottom < top and bottom < box.top:
                for letter in row:
                    if box.left < letter.box.right and letter.box.left < box.right:
                        letter.is_covered |= area(shared(letter.box, box)) > area(letter.box) / 4

    for word in stream(objects[references(r"/Contents (\d+ 0 R)", source)[0]]).split():
        if re.fullmatch(r"[-.\d]+|[/<].*", word):
            operands.append(word if word[0] in "/<" else float(word))
            continue
        match word, operands:
            case "q", _:
                saved.append((matrix, clip))
            case "Q", _:
                matrix, clip = saved.pop()
            case "cm", _:
                matrix = times(operands, matrix)
            case "re", [x, y, width, height]:
                path += [(x, y), (x + width, y + height)]
            case "m" | "l" | "c", [*_, x, y]:
                path.append((x, y))
            case "W" | "W*", _:
                clip = shared(clip, box_round(path, matrix))
            case "f" | "f*" | "B" | "B*", _:
                paint(shared(clip, box_round(path, matrix)))
                path = []
            case "n" | "S", _:
                path = []
            case "Tf", [name, size]:
                font = fonts[name]
            case "Tm", _:
                line, along = operands, 0
            case "Td", [x, y]:
                line, along = times((1, 0, 0, 1, x, y), line), 0
            case "Tj", [codes]:
                for code in re.findall(r"\w{4}", codes):
                    text, ems = font[int(code, 16)]
                    corners = [(along, -0.15 * size), (along := along + ems * size, 0.7 * size)]
                    if text.strip():
                        box = box_round(corners, times(line, matrix))
                        paint(shared(clip, box))
                        is_cut_off = area(shared(clip, box)) < area(box) * 0.9
                        letters.append(Letter(text, number, box, is_cut_off))
                        by_line[box.bottom, box.top].append(letters[-1])
        operands = []
    return letters


def letters_of(pdf):
    """Gives all but the spaces, in the order that they're painted."""
    objects = dict(re.findall(r"(\d+) 0 obj\n(.*?)\nendobj", pdf.decode("latin1"), re.S))

    def pages(source):
        if "/Kids" not in source:
            return [source]
        return [page for kid in references(r"/Kids \[(.*?)\]", source) for page in pages(objects[kid])]

    catalog = next(source for source in objects.values() if source.startswith("<</Type /Catalog"))
    found = pages(objects[references(r"/Pages (\d+ 0 R)", catalog)[0]])
    return [letter for i, page in enumerate(found) for letter in read_page(i + 1, page, objects)]
