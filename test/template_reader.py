"""Reads a template as a laser cutter would. Lengths are in hundredths of a millimetre, from the
page's top left corner."""
from collections import namedtuple
from decimal import Decimal
from xml.etree import ElementTree

SVG = "{http://www.w3.org/2000/svg}"

# `size` has the SVG's own attributes. A group's labels and lines are in the file's order.
Page = namedtuple("Page", "size groups")
Group = namedtuple("Group", "name labels lines")
Label = namedtuple("Label", "name x y font_size")

# An upright line is at x = `level`, and runs from one y to a greater one. The others swap x and y.
Line = namedtuple("Line", "is_upright level start end")


def read_page(path):
    page = ElementTree.parse(path).getroot()
    return Page(page.attrib, [read_group(group) for group in page])


def read_group(group):
    texts, lines = group.findall(SVG + "text"), group.findall(SVG + "line")
    assert list(group) == texts + lines and not any(len(element) for element in group)
    return Group(group.get("id"), list(map(read_label, texts)), list(map(read_line, lines)))


def read_label(text):
    assert (text.get("fill"), text.get("text-anchor")) == ("#0000ff", "middle")
    return Label(text.text, *(hundredths(text.get(name)) for name in ("x", "y", "font-size")))


def read_line(line):
    assert (line.get("stroke"), line.get("fill")) == ("#ff0000", "none")
    assert 0 < hundredths(line.get("stroke-width")) <= 2
    x1, x2 = sorted(hundredths(line.get(end)) for end in ("x1", "x2"))
    y1, y2 = sorted(hundredths(line.get(end)) for end in ("y1", "y2"))
    assert (x1 == x2) != (y1 == y2)
    return Line(True, x1, y1, y2) if x1 == x2 else Line(False, y1, x1, x2)


def hundredths(text):
    length = Decimal(text) * 100
    assert length == int(length)
    return int(length)
