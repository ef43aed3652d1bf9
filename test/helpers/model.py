"""A second reading of README.md, for lists that are too large for src/model.tests.

It trusts the text that it's given, shares no code with the program, and works a row at a time.
"""
from functools import cache
from itertools import accumulate


def rgba(word):
    return bytes.fromhex(word if len(word) == 8 else word + "ff")


@cache
def mixes(paint, alpha):
    """Returns what each value of a channel becomes under some paint."""
    return bytes((paint * alpha + below * (255 - alpha) + 127) // 255 for below in range(256))


def polygon_runs(values, y):
    """Returns the runs of a row whose centers have an odd number of edges on or to their left."""
    corners = list(zip(values[::2], values[1::2]))
    firsts = []
    for (x1, y1), (x2, y2) in zip(corners, corners[1:] + corners[:1]):
        if (y1 <= y) != (y2 <= y):
            # The least x for which x + 1/2 >= x1 + (y + 1/2 - y1) * (x2 - x1) / (y2 - y1).
            over = (2 * x1 - 1) * (y2 - y1) + (2 * (y - y1) + 1) * (x2 - x1)
            firsts.append(-(-over // (2 * (y2 - y1))))
    firsts.sort()
    return zip(firsts[::2], firsts[1::2])


class Screen:
    """Draws a list. `start(n)` gives n bytes of what was on the screen before."""

    def __init__(self, text, start):
        lines = filter(None, (line.partition("#")[0].split() for line in text.split("\n")))
        self.width, self.height = map(int, next(lines)[1:])
        self.rows = [[bytearray(start(self.width)) for _ in "rgb"] for _ in range(self.height)]
        self.heat_steps = [[0] * (self.width + 1) for _ in range(self.height)]
        self.written = self.blended = 0
        self.clips, self.textures = [(0, 0, self.width, self.height)], {}
        self.layers = []
        for command, *words in lines:
            if command == "texture":
                rows = [[rgba(word) for word in next(lines)] for _ in range(int(words[2]))]
                self.textures[words[0]] = rows
            elif command == "clip":
                self.clips.append(tuple(map(int, words)))
            elif command == "unclip":
                self.clips.pop()
            elif command == "layer":
                self.layer(*map(int, words))
            elif command == "unlayer":
                self.unlayer()
            elif command == "screen-copy":
                self.screen_copy(*map(int, words))
            else:
                draw = {"fill": self.fill, "polygon": self.polygon, "image": self.image}[command]
                draw(words[0] == "blend", words[1], *map(int, words[2:]))

    def heat(self):
        """Returns how many times each pixel was written, as a list of rows."""
        return [list(accumulate(steps[:-1])) for steps in self.heat_steps]

    def pixels(self):
        return [[r << 16 | g << 8 | b for r, g, b in zip(*row)] for row in self.rows]

    def runs_in(self, *boxes):
        """Returns y, left and right for each row of what's inside the boxes and the clips."""
        boxes = [*boxes, *self.clips]
        left, right = max(x for x, _, _, _ in boxes), min(x + w for x, _, w, _ in boxes)
        top, bottom = max(y for _, y, _, _ in boxes), min(y + h for _, y, _, h in boxes)
        return [(y, left, right) for y in range(top, bottom) if left < right]

    def count(self, is_blended, y, left, right):
        self.heat_steps[y][left] += 1
        self.heat_steps[y][right] -= 1
        self.written += right - left
        self.blended += (right - left) * is_blended

    def paint(self, is_blended, color, y, left, right):
        self.count(is_blended, y, left, right)
        for channel, paint in zip(self.rows[y], color):
            table = mixes(paint, color[3] if is_blended else 255)
            channel[left:right] = channel[left:right].translate(table)

    def fill(self, is_blended, color, *box):
        for run in self.runs_in(box):
            self.paint(is_blended, rgba(color), *run)

    def polygon(self, is_blended, color, *values):
        for y, left, right in self.runs_in():
            for start, end in polygon_runs(values, y):
                if max(start, left) < min(end, right):
                    self.paint(is_blended, rgba(color), y, max(start, left), min(end, right))

    def image(self, is_blended, name, x, y, *part):
        texture = self.textures[name]
        size = (len(texture[0]), len(texture))
        width, height, from_x, from_y = part or (*size, 0, 0)
        whole = (x - from_x, y - from_y, *size)
        for row, left, right in self.runs_in((x, y, width, height), whole):
            self.count(is_blended, row, left, right)
            colors = texture[row - y + from_y][left - x + from_x : right - x + from_x]
            for c, channel in enumerate(self.rows[row]):
                channel[left:right] = bytes(
                    mixes(color[c], color[3] if is_blended else 255)[below]
                    for color, below in zip(colors, channel[left:right])
                )

    def layer(self, opacity, *box):
        remembered = [
            ((y, left, right), [channel[left:right] for channel in self.rows[y]])
            for y, left, right in self.runs_in(box)
        ]
        self.layers.append((opacity, remembered, self.clips))
        self.clips = [*self.clips, box]

    def unlayer(self):
        opacity, remembered, self.clips = self.layers.pop()
        for (y, left, right), channels in remembered:
            self.count(True, y, left, right)
            for channel, beneath in zip(self.rows[y], channels):
                channel[left:right] = bytes(
                    mixes(paint, opacity)[below]
                    for paint, below in zip(channel[left:right], beneath)
                )

    def screen_copy(self, x, y, width, height, from_x, from_y):
        dx, dy = from_x - x, from_y - y
        runs = self.runs_in((x, y, width, height), (-dx, -dy, self.width, self.height))
        read = [
            [channel[left + dx : right + dx] for channel in self.rows[row + dy]]
            for row, left, right in runs
        ]
        for (row, left, right), sources in zip(runs, read):
            self.count(False, row, left, right)
            for channel, source in zip(self.rows[row], sources):
                channel[left:right] = source
