"""Draws a roll of arms to time the program on: make_roll.py HERALD FOLDER [SEED]

Pictures are named GROUP-NUMBER.txt or .ppm. HERALD is only used to paint the catalogue's shapes.
"""
import math
import os
import random
import subprocess
import sys
import zlib

LETTERS = "oagbvpstmce."
COLOURS = [
    0xF2C230, 0xFFFFFF, 0xC8102E, 0x1447B8, 0x12853F, 0x7B2A8E,
    0x000000, 0xCD6A1C, 0x7A1238, 0x8CC8F0, 0x808080, 0xE6D8B5,
]
LARGE_FRAMES = [(64, 72), (96, 108), (128, 144), (160, 180), (200, 225), (256, 256)]


def catalogue_shape(width, height):
    """Returns a kind and its measures, as src/shape_codes.stet numbers them."""
    def part(length, low, high):
        return max(1, int(length * rng.uniform(low, high)))

    kind = rng.choice([0, 1, 2, 3, 4, 5, rng.randint(6, 11), 12, 12, 12, 13, 13, 14, 15, 16])
    if kind == 1:
        return kind, [part(width, 0, 0.7), part(width, 0.08, 0.3)]
    if kind in (2, 3):
        return kind, [part(width, 0.6, 1.2), part(width, 0.1, 0.35)]
    if kind == 4:
        return kind, [part(width, 0.3, 0.5), part(height, 0.3, 0.5), part(width, 0.08, 0.22)]
    if kind == 5:
        return kind, [part(width, 0.08, 0.25)]
    if kind in (12, 13):
        side = part(width, 0.12, 0.4)
        return kind, [rng.randint(0, width - side), rng.randint(0, height - side), side]
    if kind >= 14:
        return kind, [part(width, 0.25, 0.5), part(height, 0.25, 0.5)]
    return kind, [part(height, 0, 0.6), part(height, 0.08, 0.25)]


def made_up(width, height, palette, count):
    shapes = [catalogue_shape(width, height) for _ in range(count - 1)]
    shapes.sort(key=lambda shape: shape[0] in (12, 13))
    shapes.append((rng.randint(20, 22), [int(height * rng.uniform(0.45, 0.65))]))

    def field(value, size):
        return format(value, f"0{size}b")

    def gamma(count):
        return "0" * ((count + 1).bit_length() - 1) + format(count + 1, "b")

    bits = field(width - 1, 8) + field(height - 1, 8) + gamma(len(palette))
    bits += "".join(field(tincture, 4) for tincture in palette) + gamma(count) + field(10, 4)
    for i, (kind, measures) in enumerate(shapes):
        place = (i + 1) % len(palette) if i < count - 1 else len(palette) - 1
        bits += field(kind, 5) + "".join(field(measure, 10) for measure in measures)
        bits += field(place, (len(palette) - 1).bit_length())
    bits += gamma(0)
    bits += "0" * (-len(bits) % 8)
    file = b"CoA1" + int(bits, 2).to_bytes(len(bits) // 8, "big")
    file += zlib.crc32(file).to_bytes(4, "little")
    rows = subprocess.run([herald, "paint", "-"], input=file, capture_output=True, check=True)
    return [LETTERS.index(letter) for letter in rows.stdout.decode() if letter != "\n"]


def drawn_figure():
    """Returns a test for a point of the unit square, in a shape that the catalogue lacks."""
    cx, cy, size = rng.uniform(0.2, 0.8), rng.uniform(0.15, 0.75), rng.uniform(0.08, 0.24)
    turn, aspect, points = rng.uniform(0, math.pi), rng.uniform(0.5, 1), rng.randint(4, 6)

    def turned(x, y):
        x, y = (x - cx) / size, (y - cy) / size
        return x * math.cos(turn) + y * math.sin(turn), y * math.cos(turn) - x * math.sin(turn)

    def star(u, v):
        angle = abs(math.atan2(v, u) % (2 * math.pi / points) - math.pi / points)
        return math.hypot(u, v) * (math.cos(angle) + 2.2 * math.sin(angle)) < 1

    figure = rng.choice([
        lambda u, v: abs(v) < 0.5,
        lambda u, v: abs(v + 0.25 * math.sin(3 * u)) < 0.4,
        lambda u, v: math.hypot(u, v / aspect) < 1,
        lambda u, v: abs(u) < 1 and abs(v) < aspect,
        lambda u, v: v > -0.5 and 1.7 * abs(u) + v < 1,
        lambda u, v: math.hypot(u, v) < 1 and math.hypot(u - 0.45, v) > 0.8,
        star,
    ])
    return lambda x, y: figure(*turned(x, y))


def drawn(width, height, palette, count):
    pixels = [palette[0]] * (width * height)
    pen = max(1, width // 100)

    def draw(covers, colour, is_outlined):
        inside = {
            (x, y) for y in range(-pen, height + pen) for x in range(-pen, width + pen)
            if covers((x + 0.5) / width, (y + 0.5) / height)
        }
        for x, y in inside:
            if 0 <= x < width and 0 <= y < height:
                near = [(x - pen, y), (x + pen, y), (x, y - pen), (x, y + pen)]
                is_rim = is_outlined and not inside.issuperset(near)
                pixels[y * width + x] = palette[1] if is_rim else colour

    for i in range(count - 1):
        draw(drawn_figure(), palette[(i + 2) % len(palette)], rng.random() < 0.6)

    def outside(x, y):
        return y < 0.03 or abs(x - 0.5) > 0.47 * (1 - max(0, (y - 0.45) / 0.53) ** 2.4)

    draw(outside, palette[-1], True)
    return pixels


def save(name, width, height, colours, is_ppm):
    with open(os.path.join(folder, name + (".ppm" if is_ppm else ".txt")), "wb") as file:
        if is_ppm:
            file.write(b"P6\n%d %d\n255\n" % (width, height))
            file.write(b"".join(colour.to_bytes(3, "big") for colour in colours))
        else:
            letters = "".join(LETTERS[COLOURS.index(colour)] for colour in colours)
            for y in range(height):
                file.write(letters[y * width:(y + 1) * width].encode() + b"\n")


def shields(size, frames):
    for i, (width, height) in enumerate(frames):
        for style, make in [("made", made_up), ("drawn", drawn)]:
            palette = rng.sample(range(12), rng.randint(2, 6))
            pixels = make(width, height, palette, rng.randint(3, 10))
            save(f"{size}_{style}-{i:03}", width, height, [COLOURS[p] for p in pixels], i % 2 == 1)


herald, folder = sys.argv[1:3]
rng = random.Random(int(sys.argv[3]) if len(sys.argv) > 3 else 1)
os.makedirs(folder, exist_ok=True)
shields("small", [(32, 36)] * 200)
shields("large", [frame for frame in LARGE_FRAMES for _ in range(4)])
for i, (width, height, count) in enumerate(
    [(32, 36, 3), (64, 72, 2), (128, 128, 4), (256, 256, 2), (256, 256, 6)]
):
    colours = [rng.choice(COLOURS[:count]) for _ in range(width * height)]
    save(f"noise-{i:03}", width, height, colours, i % 2 == 0)
save("noise-005", 256, 256, [rng.getrandbits(24) for _ in range(256 * 256)], True)
