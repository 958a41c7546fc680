#!/usr/bin/env python3
"""Runs the built program, $PROGRAM, on the same trees and rows with and without an unused column.

With 8,192 features, the links of a breadth-first tree of depth 12 just fit in its cells, and with
one more they don't. That mustn't change the scores, or which layout looks fastest.
"""
import random

import treebench

FEATURES = 8192
SPLITS = 2**12 - 1
rng = random.Random(1)
used = rng.sample(range(FEATURES), 50)


def tree():
    nodes = []
    for at in range(SPLITS):
        rule = rng.choice(used), rng.randrange(1, 100)
        nodes.append(("split", *rule, 2 * at + 1, 2 * at + 2, rng.choice(["left", "right"])))
    return nodes + [("leaf", at) for at in range(SPLITS, 2 * SPLITS + 1)]


def row():
    fields = [""] * FEATURES
    for feature in rng.sample(used, 45):
        fields[feature] = str(rng.randrange(100))
    return ",".join(fields)


trees = [tree() for _ in range(20)]
rows = [row() for _ in range(512)]


def run_on(command, unused_columns, *options):
    treebench.write_model("model.txt", FEATURES + unused_columns, {"test": trees})
    with open("rows.csv", "w") as out:
        out.writelines(fields + "," * unused_columns + "\n" for fields in rows)

    return treebench.run(command, "model.txt", "rows.csv", *options).lines


def time_against_linked(unused_columns):
    """The layouts take turns within a run, so their ratio holds on a busy machine."""
    lines = run_on("bench", unused_columns, "--batch", "256", "--depth", "12")
    [cells] = [line.split() for line in lines if line.split()[:2] == ["12", "256"]]
    return float(cells[3]) / float(cells[2])


assert run_on("score", 0) == run_on("score", 1)

# Reading the links from a second array costs something, but far less than leaving the vectors.
one_array, two_arrays = time_against_linked(0), time_against_linked(1)
assert two_arrays < 3 * one_array, (
    f"breadth-first takes {one_array:.2f} of linked's time, and then {two_arrays:.2f}"
)
