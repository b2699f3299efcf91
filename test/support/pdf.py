"""Reads the text of a PDF that Chromium has printed. It knows no other kind."""
import re
import zlib


def pages_of(pdf):
    """Each page's lines from top to bottom, without their spaces."""
    objects = {int(n): body for n, body in re.findall(rb"(?ms)^(\d+) 0 obj\n(.*?)\nendobj$", pdf)}

    def linked(body, key):
        return objects[int(re.search(rb"/%s (\d+) 0 R" % key, body)[1])]

    def stream(body):
        head, data = body.split(b"stream\n", 1)
        return (zlib.decompress(data) if b"/FlateDecode" in head else data).decode("latin-1")

    pages = []
    for page in (body for body in objects.values() if body.startswith(b"<</Type /Page\n")):
        names = re.findall(rb"/(F\d+) \d+ 0 R", page)
        fonts = {name.decode(): letters_in(stream(linked(linked(page, name), b"ToUnicode"))) for name in names}
        pages.append(lines_in(stream(linked(page, b"Contents")), fonts))
    return pages


def letters_in(table):
    """The text of each of a font's glyphs, by its code in hex."""
    letters = {}
    for first, last, text in re.findall(r"(?m)^<(\w+)> (?:<(\w+)> )?<(\w+)>$", table.split("endcodespacerange")[1]):
        start = bytes.fromhex(text).decode("utf-16-be")
        for step, code in enumerate(range(int(first, 16), int(last or first, 16) + 1)):
            letters[f"{code:0{len(first)}X}"] = start[:-1] + chr(ord(start[-1]) + step)
    return letters


def lines_in(content, fonts):
    """Text is never rotated, so a transform is just a scale and a shift, and only heights matter."""
    lines, transforms = {}, [(1, 0)]
    for command in content.splitlines():
        scale, shift = transforms[-1]
        match command.split():
            case ["q"]:
                transforms.append((scale, shift))
            case ["Q"]:
                transforms.pop()
            case [_, _, _, stretch, _, up, "cm"]:
                transforms[-1] = (scale * float(stretch), scale * float(up) + shift)
            case [name, _, "Tf"]:
                letters = fonts[name[1:]]
            case [*_, y, "Tm"]:
                height = round(scale * float(y) + shift)
            case [*_, glyphs, "Tj"]:
                codes = re.findall("." * len(next(iter(letters))), glyphs.strip("<>"))
                lines[height] = lines.get(height, "") + "".join(letters.get(code, "?") for code in codes)
    return ["".join(lines[height].split()) for height in sorted(lines, reverse=True)]
