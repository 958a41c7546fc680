#!/usr/bin/env python3
"""Checks that features that no split asks about only cost the built program, $PROGRAM, their reading.

Runs are compared by their processor time, which holds better than the clock's on a busy machine.
"""
import os
import random

import treebench

NARROW = 50
WIDE = 50_000
ROW_COUNT = 2048
BENCH = "bench --time 1ms"
rng = random.Random(1)


def chain(features):
    """A tree with one split on each of these features."""
    nodes = []
    for k, feature in enumerate(features):
        nodes += [("split", feature, 0.5, 2 * k + 1, 2 * k + 2, "left"), ("leaf", 0)]
    return nodes + [("leaf", 1)]


def usage_of(command, feature_count, ensembles):
    """Each ensemble is a list of chains' features."""
    named = {f"c{index}": map(chain, trees) for index, trees in enumerate(ensembles)}
    treebench.write_model("model.txt", feature_count, named)

    rows = f"rows{feature_count}.csv"
    if not os.path.exists(rows):
        with open(rows, "w") as out:
            out.write(("1" + "," * (feature_count - 1) + "\n") * ROW_COUNT)

    return treebench.run(*command.split(), "model.txt", rows).usage


def seconds(command, feature_count, ensembles):
    usage = usage_of(command, feature_count, ensembles)
    return usage.ru_utime + usage.ru_stime


def stumps(ensemble_count, tree_count):
    return [[[k + t] for t in range(tree_count)] for k in range(ensemble_count)]


def expect_near(what, taken, fair):
    print(f"{what} took {taken:.1f} s, against {fair:.1f} s")
    assert taken < 3 * fair


expect_near(
    "score on 1,000 ensembles",
    seconds("score", WIDE, stumps(1000, 10)),
    seconds("score", WIDE, stumps(1, 10_000)),
)

classifier = stumps(20, 100)
expect_near(
    "bench on 20 ensembles",
    seconds(BENCH, WIDE, classifier),
    seconds(BENCH, 500, classifier) + seconds("score", WIDE, classifier),
)

peaks = [usage_of(command, WIDE, classifier).ru_maxrss for command in [BENCH, "score"]]
assert peaks[0] < 1.5 * peaks[1], f"bench and score took {peaks} KB"


def check_drawn_model(command, ensemble_count):
    """Spread over wide rows, trees should take their time on narrow ones, plus the rows' reading."""
    narrow = [
        [rng.choices(range(NARROW), k=rng.randrange(6)) for _ in range(rng.randrange(1, 30))]
        for _ in range(ensemble_count)
    ]

    # Each ensemble has its own features, so many of them leave few that none asks about.
    wide = []
    for trees in narrow:
        spread = rng.sample(range(WIDE), NARROW)
        wide.append([[spread[feature] for feature in tree] for tree in trees])

    fair = seconds(command, NARROW, narrow) + seconds("score", WIDE, stumps(1, 1))
    expect_near(f"{command} on {ensemble_count} drawn", seconds(command, WIDE, wide), fair)


for ensemble_count in [1, 100, 2000]:
    check_drawn_model("score", ensemble_count)

for ensemble_count in [1, 10]:
    check_drawn_model(BENCH, ensemble_count)
