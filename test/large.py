#!/usr/bin/env python3
"""Runs the built program, $PROGRAM, on ensembles of a real size, and on very deep trees."""
import math
import random

import treebench

FEATURES = 30
LAYOUTS = ["linked", "breadth-first", "complete"]
rng = random.Random(1)


def number():
    """A multiple of 1/64, so that sums are exact in 32 bits and values often equal thresholds."""
    return rng.randrange(-64, 64) / 64


def grow(nodes, depth, leaf_chance):
    """Adds a subtree to nodes, depth first, and returns its root's index."""
    at = len(nodes)
    nodes.append(("leaf", number()))
    if depth > 0 and (at == 0 or rng.random() >= leaf_chance):
        left, right = grow(nodes, depth - 1, leaf_chance), grow(nodes, depth - 1, leaf_chance)
        default = rng.choice(["left", "right"])
        nodes[at] = ("split", rng.randrange(FEATURES), number(), left, right, default)
    return at


def random_tree(depth, leaf_chance):
    nodes = []
    grow(nodes, depth, leaf_chance)
    return nodes


def chain(depth):
    """A row whose first feature is missing goes all the way down."""
    nodes = []
    for k in range(depth):
        nodes += [("split", 0, 2, 2 * k + 1, 2 * k + 2, "right"), ("leaf", 0)]
    return nodes + [("leaf", 1)]


def leaf_score(nodes, row):
    node = nodes[0]
    while node[0] == "split":
        _, feature, threshold, left, right, default = node
        goes_left = default == "left" if row[feature] is None else row[feature] < threshold
        node = nodes[left if goes_left else right]
    return node[1]


def run_on(command, trees, rows, *options):
    treebench.write_model("model.txt", FEATURES, {"test": trees})
    with open("rows.csv", "w") as out:
        for row in rows:
            print(",".join("" if value is None else str(value) for value in row), file=out)

    return treebench.run(command, "model.txt", "rows.csv", *options)


def check_scores(trees, rows, every=1, warning=""):
    lines, stderr, _ = run_on("score", trees, rows)
    assert warning in stderr and bool(warning) == bool(stderr), stderr
    assert len(lines) == 1 + len(rows)
    for index in range(0, len(rows), every):
        expected = sum(leaf_score(nodes, rows[index]) for nodes in trees)
        assert round(float(lines[1 + index]) * 64) == expected * 64, (index, lines[1 + index])


def bytes_of(trees, depth):
    """For trees that all have this depth."""
    node_count = sum(len(nodes) for nodes in trees)
    return [24 * node_count, 8 * node_count, 8 * len(trees) * (2 ** (depth + 1) - 1)]


def check_bench(trees, rows, max_bytes=None):
    """Which layout wins depends on the machine, but it has to be the one that the table shows."""
    budget = [] if max_bytes is None else ["--max-bytes", str(max_bytes)]
    lines = run_on("bench", trees, rows, "--time", "20ms", *budget).lines
    assert len([line for line in lines if line.startswith("cut to")]) == 8, lines
    uncut = [line.split() for line in lines if line.split()[:1] == ["8"]]
    assert [cells[1] for cells in uncut] == ["1", "16", "256", "4096"], lines

    sizes = bytes_of(trees, 8)
    assert "Bytes: linked {}, breadth-first {}, complete {}".format(*sizes) in lines, lines
    within = [k for k in range(3) if max_bytes is None or sizes[k] <= max_bytes]
    assert all([k for k in range(3) if cells[2 + k] != "-"] == within for cells in uncut), lines

    overall = {LAYOUTS[k]: math.prod(float(cells[2 + k]) for cells in uncut) ** 0.25 for k in within}
    [chosen] = [line.split()[-1] for line in lines if line.startswith("Recommended for test:")]
    rounding = 1.001  # The table's times are rounded to 0.1 ns.
    assert 0 < overall[chosen] <= min(overall.values()) * rounding, lines


rows = [[None if rng.random() < 0.05 else number() for _ in range(FEATURES)] for _ in range(50_000)]
boosted = [random_tree(8, 0.05) for _ in range(300)]
check_scores(boosted, rows, every=97)
check_bench(boosted[:100], rows)
for budget in bytes_of(boosted[:100], 8)[1:]:
    check_bench(boosted[:100], rows, budget)

# The program only compares a few rows with its plain walk, so every one is compared here.
uneven = [random_tree(15, 0.3) for _ in range(40)]
check_scores(uneven, rows[:9000])

edge_rows = rows[:100] + [[None] * FEATURES]
check_scores([chain(22)], edge_rows)
check_scores([chain(300_000)], edge_rows, warning="too deep to pad")
