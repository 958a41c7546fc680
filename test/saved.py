#!/usr/bin/env python3
"""Runs the built program, $PROGRAM, on generated XGBoost and LightGBM files.

Every score is compared with one from a walk of the saved lists, by the library's own rule, and
every size with one from the generated trees' shapes.
"""
import functools
import json
import math
import random
import struct

import treebench

NAMES = [f"f{feature}" for feature in range(4)]
rng = random.Random(1)
run = functools.partial(treebench.run, timeout=120)


def f32(number):
    return struct.unpack("f", struct.pack("f", number))[0]


# Values and thresholds both come from these, so that they're often equal or next to each other.
SIZES = [0.0, 1e-45, 3e-45, 0.1, 0.15, 0.14999999, 1.0, 1.0000001, 3.4028235e38]
FINITE = [f32(sign * size) for size in SIZES for sign in (1, -1)]
VALUES = FINITE + [math.inf, -math.inf]
LIMITS = VALUES + [math.nextafter(value, to) for value in VALUES for to in (math.inf, -math.inf)]
LIMITS += [0.1, 0.15, 1e-35, -1e-35, 1e300, -1e300]


def shape(split_count, is_chain):
    """Returns each split's children, and the leaves. Node 0 is the root, and the rest are mixed."""
    free = rng.sample(range(1, 2 * split_count + 1), 2 * split_count)
    splits, leaves = {}, [0]
    while free:
        if not is_chain:
            at = rng.randrange(len(leaves))
            leaves[at], leaves[-1] = leaves[-1], leaves[at]
        children = splits[leaves.pop()] = (free.pop(), free.pop())
        leaves += children
    return splits, leaves


def xgboost_tree(splits, leaves):
    size = len(splits) + len(leaves)
    pruned = [rng.choice([0, -7, 2**31 - 1]) for _ in range(rng.randrange(3))]
    return {
        "default_left": rng.choices([0, 1, False, True], k=size) + pruned,
        "left_children": [splits.get(at, (-1, -1))[0] for at in range(size)] + pruned,
        "right_children": [splits.get(at, (-1, -1))[1] for at in range(size)] + pruned,
        "split_conditions": [
            rng.choice(VALUES) if at in splits else f32(rng.gauss(0, 1)) for at in range(size)
        ] + rng.choices([1e99, math.nan, -math.inf], k=len(pruned)),
        "split_indices": rng.choices(range(len(NAMES)), k=size) + pruned,
        "split_type": [0] * size + [1] * len(pruned),
    }


def xgboost_score(tree, row):
    at = 0
    while tree["left_children"][at] != -1:
        value, threshold = row[tree["split_indices"][at]], tree["split_conditions"][at]
        goes_left = tree["default_left"][at] if value is None else value < threshold
        at = tree["left_children" if goes_left else "right_children"][at]
    return tree["split_conditions"][at]


def xgboost_file(trees, class_count):
    classes = [index % class_count for index in range(len(trees))]
    rng.shuffle(classes)
    learner = {
        "feature_names": NAMES,
        "gradient_booster": {"model": {"tree_info": classes, "trees": trees}, "name": "gbtree"},
        "learner_model_param": {"num_feature": str(len(NAMES))},
    }
    return json.dumps({"learner": learner}, indent=rng.choice([None, 1])), classes


def lightgbm_tree(splits, leaves):
    order = sorted(splits)
    index = {node: at for at, node in enumerate(order)}
    index.update({node: -at - 1 for at, node in enumerate(leaves)})
    return {
        "num_leaves": [len(leaves)],
        "split_feature": rng.choices(range(len(NAMES)), k=len(splits)),
        "threshold": rng.choices(LIMITS, k=len(splits)),
        "decision_type": rng.choices([0, 2, 8, 10], k=len(splits)),
        "left_child": [index[splits[node][0]] for node in order],
        "right_child": [index[splits[node][1]] for node in order],
        "leaf_value": [rng.gauss(0, 1) for _ in leaves],
    }


def lightgbm_score(tree, row):
    at = 0 if tree["num_leaves"] != [1] else -1
    while at >= 0:
        value, decision = row[tree["split_feature"][at]], tree["decision_type"][at]
        if value is None and decision in (8, 10):
            goes_left = decision == 10
        else:
            goes_left = (0 if value is None else value) <= tree["threshold"][at]
        at = tree["left_child" if goes_left else "right_child"][at]
    return f32(tree["leaf_value"][-at - 1])


def lightgbm_file(trees, class_count):
    lines = ["tree", "version=v4", f"num_tree_per_iteration={class_count}"]
    lines += [f"max_feature_idx={len(NAMES) - 1}", "feature_names=" + " ".join(NAMES)]
    for index, tree in enumerate(trees):
        lines += ["", f"Tree={index}"]
        lines += [f"{key}={' '.join(map(str, items))}" for key, items in tree.items()]
    classes = [index % class_count for index in range(len(trees))]
    return "\n".join(lines + ["", "end of trees", ""]), classes


def size_line(name, shapes):
    """With so few features, no tree here needs the breadth-first layout's second array."""
    nodes = sum(len(splits) + len(leaves) for splits, leaves in shapes)
    depths = []
    for splits, _ in shapes:
        level, depth = [0], 0
        while level := [child for node in level for child in splits.get(node, ())]:
            depth += 1
        depths.append(depth)
    padded = "-" if max(depths) > 30 else sum(8 * (2 ** (depth + 1) - 1) for depth in depths)
    return f"{name},{24 * nodes},{8 * nodes},{padded}"


def check(library, split_counts, class_count, row_count, is_chain=False):
    make_tree, make_file, leaf_score = library
    if make_file is lightgbm_file:  # Its last iteration needs a tree for every class.
        split_counts = split_counts + split_counts[: -len(split_counts) % class_count]

    shapes = [shape(count, is_chain) for count in split_counts]
    trees = [make_tree(splits, leaves) for splits, leaves in shapes]
    text, classes = make_file(trees, class_count)
    with open("model", "w") as out:
        out.write(text)

    rows = [rng.choices(VALUES + [None] * 4, k=len(NAMES)) for _ in range(row_count)]
    header = rng.sample(NAMES + ["id", "label"], len(NAMES) + 2)
    with open("rows.csv", "w") as out:
        print(*header, sep=",", file=out)
        for row in rows:
            fields = {name: "" if value is None else value for name, value in zip(NAMES, row)}
            print(*(fields.get(name, "n/a") for name in header), sep=",", file=out)

    lines = run("score", "model", "rows.csv", "--header").lines
    ensembles = [f"class{k}" for k in range(class_count)] if class_count > 1 else ["model"]
    assert lines[0] == ",".join(ensembles) and len(lines) == 1 + len(rows), lines[0]
    for row, line in zip(rows, lines[1:]):
        sums = [0.0] * class_count
        for tree, own_class in zip(trees, classes):
            sums[own_class] = f32(sums[own_class] + leaf_score(tree, row))
        assert [f32(float(field)) for field in line.split(",")] == sums, (row, line, sums)

    assert run("size", "model").lines[1:] == [
        size_line(name, [own for own, own_class in zip(shapes, classes) if own_class == k])
        for k, name in enumerate(ensembles)
    ]


for library in [
    (xgboost_tree, xgboost_file, xgboost_score),
    (lightgbm_tree, lightgbm_file, lightgbm_score),
]:
    for _ in range(40):
        sizes = [rng.choice([0, 1, 2, 9, 40]) for _ in range(rng.randrange(3, 9))]
        check(library, sizes, rng.randrange(1, 4), rng.choice([5, 300]))

    check(library, [20] * 12, 12, 4200)
    lines = run("bench", "model", "rows.csv", "--header", "--time", "1ms").lines
    advice = [line for line in lines if line.startswith("Recommended")]
    assert [line.split()[2] for line in advice] == [f"class{k}:" for k in range(12)], advice

    # A million nodes, in many trees and in one that's as deep as it can be.
    check(library, [250] * 2000, 2, 20)
    check(library, [500_000], 1, 20, is_chain=True)
