"""Plays an animated SVG as a browser does, for the parts of SVG that the program writes."""
import bisect
import colorsys
import functools
import math
import re
import xml.etree.ElementTree as xml


def numbers(text):
    return [float(word) for word in re.findall(r"-?[\d.]+", text)]


def pairs(values):
    return list(zip(values[::2], values[1::2]))


def hue(paint):
    """What a person would call a color such as #ff4036."""
    turn, saturation, _ = colorsys.rgb_to_hsv(*bytes.fromhex(paint[1:]))
    if saturation < 0.2:
        return "white"
    names = {0: "red", 35: "orange", 50: "yellow", 130: "green", 220: "blue", 310: "purple"}
    return names[min(names, key=lambda degrees: abs((turn * 360 - degrees + 180) % 360 - 180))]


class Animation:
    def __init__(self, element, beneath):
        """Of two on one attribute, the one that began later shows until it ends."""
        self.kind = element.get("type")
        self.values = [numbers(value) for value in element.get("values").split(";")]
        even = [at / (len(self.values) - 1) for at in range(len(self.values))]
        self.keys = numbers(element.get("keyTimes", "")) or even
        [self.begin], [self.length] = numbers(element.get("begin", "0")), numbers(element.get("dur"))
        self.steps = element.get("calcMode") == "discrete"
        self.repeats = element.get("repeatCount") == "indefinite"
        self.holds = element.get("fill") == "freeze"
        self.end, self.beneath = min(numbers(element.get("end", "")), default=math.inf), beneath
        assert not beneath or beneath.begin < self.begin

        # A browser ignores an animation that breaks one of these rules.
        assert len(self.keys) == len(self.values) and self.keys == sorted(self.keys)
        assert self.keys[0] == 0 and (self.keys[-1] <= 1 if self.steps else self.keys[-1] == 1)
        assert len({len(value) for value in self.values}) == 1

    def at(self, time):
        """Returns None while the animation has no effect."""
        if time >= self.end:
            return self.beneath.at(time)
        share = (time - self.begin) / self.length
        if share < 0:
            return None
        if self.repeats:
            share %= 1
        elif share >= 1:
            return self.values[-1] if self.holds else None
        at = bisect.bisect_right(self.keys, share) - 1
        if self.steps:
            return self.values[at]
        part = (share - self.keys[at]) / (self.keys[at + 1] - self.keys[at])
        return [a + (b - a) * part for a, b in zip(self.values[at], self.values[at + 1])]


class Node:
    """An element in its place in the picture. `line` leads from it up to the root."""

    def __init__(self, element, parent, by_id):
        self.get, self.text = element.get, element.text or ""
        self.tag = element.tag.split("}")[1]
        self.line = [self] + (parent.line if parent else [])
        self.by_id, self.animations, self.switches, self.children = by_id, {}, [], []
        for child in [by_id[self.get("href")[1:]]] if self.tag == "use" else element:
            if child.tag.endswith("}set"):
                assert child.get("attributeName") == "display"
                self.switches.append((numbers(child.get("begin"))[0], child.get("to")))
            elif "}animate" not in child.tag:
                self.children.append(Node(child, self, by_id))
        for child in reversed(element):
            if "}animate" in child.tag:
                name = child.get("attributeName")
                self.animations[name] = Animation(child, self.animations.get(name))
        self.switches.sort(key=lambda switch: switch[0])
        self.written = {
            name: numbers(self.get(name, "")) for name in ("transform", "opacity", "stop-opacity", "points")
        }
        self.movers = [node for node in self.line if node.get("transform")]
        self.switched = [node for node in self.line if node.get("display") or node.switches]

    def below(self, tag=None):
        """The nodes that it holds, in the order that they're painted."""
        for child in self.children:
            if tag in (None, child.tag):
                yield child
            yield from child.below(tag)

    def number(self, name):
        return float(self.get(name, 0))

    def value(self, name, time):
        return name in self.animations and self.animations[name].at(time) or self.written[name]

    def is_displayed(self, time):
        for node in self.switched:
            settings = [to for begin, to in node.switches if begin <= time]
            if ([node.get("display")] + settings)[-1] == "none":
                return False
        return True

    def opacity(self, time):
        return math.prod(math.prod(node.value("opacity", time)) for node in self.line)

    def paint(self, name):
        """Its fill or its stroke. A gradient counts as its first color."""
        paint = next((node.get(name) for node in self.line if node.get(name)), "none")
        return self.by_id[paint[5:-1]][0].get("stop-color") if paint.startswith("url") else paint

    def gradient(self, name):
        """The stops of its fill or its stroke, if that's a gradient."""
        paint = next(node.get(name) for node in self.line if node.get(name))
        return self.line[-1].gradients[paint[5:-1]].children if paint.startswith("url") else []

    @functools.cached_property
    def gradients(self):
        return {node.get("id"): node for node in self.below("linearGradient")}

    def place(self, time=0, point=(0, 0)):
        """Where a point of its own is on the page."""
        x, y = point
        for node in self.movers:
            kind, by = node.get("transform").split("(")[0], node.value("transform", time)
            assert "transform" not in node.animations or node.animations["transform"].kind == kind
            if kind == "translate":
                x, y = x + by[0], y + sum(by[1:])
            elif kind == "scale":
                x, y = x * by[0], y * by[0]
            else:
                assert kind == "rotate"
                sin, cos = math.sin(math.radians(by[0])), math.cos(math.radians(by[0]))
                x, y = x * cos - y * sin, x * sin + y * cos
        return x, y

    def anchor(self, time=0):
        """Where a text or a rectangle starts on the page."""
        return self.place(time, (self.number("x"), self.number("y")))

    def corners(self, time=0):
        return [self.place(time, corner) for corner in pairs(self.value("points", time))]


def load(path):
    root = xml.parse(path).getroot()
    return Node(root, None, {each.get("id"): each for each in root.iter() if each.get("id")})
