"""Makes up recordings that have every kind of operation, and the same ones on each run."""
import random

rng = random.Random(1)


def color():
    return f"{rng.randrange(1 << 24):06x}{rng.choice([0, 40, 128, 254, 255, 255, 255, 255]):02x}"


def texture(name, width, height):
    rows = [[color()] * width for _ in range(height)]
    for _ in range(8):
        left, right = sorted(rng.sample(range(width + 1), 2))
        top, bottom = sorted(rng.sample(range(height + 1), 2))
        stripes = [color()] * width if rng.random() < 0.8 else [color() for _ in range(width)]
        for row in rows[top:bottom]:
            row[left:right] = stripes[left:right]
    return [f"texture {name} {width} {height}", *(" ".join(row) for row in rows)]


def frame(width, height, op_count, max_side):
    """Each operation's label is its kind and its number, so that its pieces can be counted."""
    lines, depth = [f"screen {width} {height}", *texture("a", 200, 130), *texture("b", 70, 190)], 0
    for number in range(op_count):
        x, y = rng.randrange(-50, width), rng.randrange(-50, height)
        side = rng.choice([max_side // 8, max_side // 2, max_side])
        box = f"{x} {y} {rng.randrange(side)} {rng.randrange(side)}"
        near = lambda: f"{x + rng.randrange(-side, side)} {y + rng.randrange(-side, side)}"
        mode, name = rng.choice(["blend", "blend", "blend", "copy"]), rng.choice("ab")
        corners = " ".join(near() for _ in range(rng.randint(3, 8)))
        line = rng.choice(
            [
                *[f"fill {mode} {color()} {box}"] * 4,
                *[f"polygon {mode} {color()} {corners}"] * 2,
                f"image {mode} {name} {x} {y}",
                f"image {mode} {name} {box} {rng.randrange(-20, 60)} {rng.randrange(-20, 60)}",
                f"screen-copy {box} {near()}",
            ]
        )
        if rng.random() < 0.1:
            lines.append(f"clip {x - 20} {y - 20} {width // 2} {height // 2}")
            depth += 1
        lines.append(f"{line}  # {line.split()[0]} {number}")
        if depth > 0 and rng.random() < 0.6:
            lines.append("unclip")
            depth -= 1
    return "\n".join(lines)


def with_layers(recording, width, height):
    """Puts runs of a frame's operations in layers, which may be inside others."""
    lines, open_count, depth = [], 0, 0
    for line in recording.split("\n"):
        if "#" in line and depth == 0:
            if open_count > 0 and rng.random() < 0.15:
                lines.append("unlayer")
                open_count -= 1
            if open_count < 3 and rng.random() < 0.15:
                opacity = rng.choice([0, 1, 77, 128, 200, 254, 255, 255])
                x, y = rng.randrange(-20, width // 3), rng.randrange(-20, height // 3)
                lines.append(f"layer {opacity} {x} {y} {width * 3 // 4} {height * 3 // 4}")
                open_count += 1
        depth += line.startswith("clip") - line.startswith("unclip")
        lines.append(line)
    return "\n".join(lines + ["unlayer"] * open_count)


def with_lone_layers(recording, width, height):
    """Gives half of a frame's operations a layer each."""
    lines = []
    for line in recording.split("\n"):
        if "#" in line and rng.random() < 0.5:
            line = f"layer {rng.randrange(1, 255)} 0 0 {width} {height}\n{line}\nunlayer"
        lines.append(line)
    return "\n".join(lines)
