#!/usr/bin/env python3
# Joins 2,500 shuffled, framed pages with the built program, $PROGRAM. One page is missing, and some
# have a misprint. The whole map and every listed disagreement are compared with what was printed.
# The pages are 80 by 40, unless the arguments give WIDTH HEIGHT STEP_X STEP_Y. Without those, they're
# then joined again by nothing but accepted suggestions, which replace the 2,499 pieces.
import os
import random
import re
import shutil
import subprocess
import sys

PAGES_EACH_WAY = 50
WIDTH, HEIGHT, STEP_X, STEP_Y = map(int, sys.argv[1:] or (80, 40, 60, 32))
MISSING = (7 * STEP_X, 9 * STEP_Y)
rng = random.Random(1)


def boundaries(end, least, most):
    positions = [0]
    while positions[-1] + most + least < end:
        positions.append(positions[-1] + rng.randint(least, most))
    return positions


def draw_map(width, height):
    rows = [[" "] * width for _ in range(height)]
    tops = boundaries(height, 2, 5)
    number = 100
    for top in tops:
        rows[top] = ["-"] * width
    for top, bottom in zip(tops, tops[1:] + [height - 1]):
        for left in boundaries(width, 9, 16):
            for y in range(top, bottom + 1):
                rows[y][left] = "+" if y in (top, bottom) else "|"
            number += 1
            rows[top + 1][left + 2 : left + 2 + len(str(number))] = str(number)
    return rows


truth = draw_map((PAGES_EACH_WAY - 1) * STEP_X + WIDTH, (PAGES_EACH_WAY - 1) * STEP_Y + HEIGHT)
expected = [row[:] for row in truth]
for y in range(MISSING[1] + HEIGHT - STEP_Y, MISSING[1] + STEP_Y):
    for x in range(MISSING[0] + WIDTH - STEP_X, MISSING[0] + STEP_X):
        expected[y][x] = "?"

corners = [(i * STEP_X, j * STEP_Y) for i in range(PAGES_EACH_WAY) for j in range(PAGES_EACH_WAY)]
corners.remove(MISSING)
rng.shuffle(corners)
os.mkdir("pages")
printed, misprints = {}, 0
for index, (x, y) in enumerate(corners):
    body = [row[x : x + WIDTH] for row in truth[y : y + HEIGHT]]
    if index % 25 == 0 and (x - STEP_X, y) in corners:
        body[15][5] = "*"
        expected[y + 15][x + 5] = "!"
        misprints += 1
    rule = "+" + "-" * WIDTH + "+"
    name = f"pages/{index}"
    printed[name] = [f"LAND REGISTRY  job {rng.randrange(10000)}", rule]
    printed[name] += ["|" + "".join(row) + "|" for row in body] + [rule]
    with open(name, "w") as file:
        file.write("\n".join(printed[name]) + "\n")

run = subprocess.run([os.environ["PROGRAM"], "pages", "-o", "out"], capture_output=True, text=True)
summary = f"2,499 pages in 1 piece: {misprints} disagreements, 1 hole, 0 unused matches\n"
assert (run.returncode, run.stdout, run.stderr) == (1, summary, ""), run
with open("out/map.txt") as file:
    assert file.read() == "".join("".join(row) + "\n" for row in expected), "the map is wrong"
with open("out/problems.txt") as file:
    readings = re.findall(r'"(.)" in (\S+) line (\d+), column (\d+)', file.read())
assert len(readings) == 2 * misprints
for char, name, line, column in readings:
    assert printed[name][int(line) - 1][int(column) - 1] == char, (name, line, column)

if len(sys.argv) == 1:
    command = [os.environ["PROGRAM"], "pages", "--min-evidence", "1000000"]
    run = subprocess.run(command + ["-o", "apart"], capture_output=True, text=True)
    assert run.stdout.startswith("2,499 pages in 2,499 pieces"), run
    shutil.copy("apart/suggestions.txt", "decisions")
    accept = ["-o", "apart", "--replace", "--decisions", "decisions"]
    run = subprocess.run(command + accept, capture_output=True, text=True)
    assert (run.returncode, run.stdout, run.stderr) == (1, summary, ""), run
    assert sorted(os.listdir("apart")) == ["index.txt", "map.txt", "problems.txt"]
    with open("out/map.txt") as matched, open("apart/map.txt") as decided:
        assert matched.read() == decided.read(), "the suggestions give another map"
