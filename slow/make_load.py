"""Writes the load that the program is tuned on: python3 slow/make_load.py FOLDER

FOLDER/rows.csv has 200,000 rows of 50 features, and FOLDER/model.txt has three ensembles. As in
training, each threshold is the value of a row that reaches its node.
"""
import random
import sys

FEATURES = 50
rng = random.Random(1)


def field(column):
    """A small count, a price or a six-digit decimal. One in twenty is missing."""
    if rng.random() < 0.05:
        return ""
    if column % 5 == 0:
        return str(int(rng.expovariate(1 / (3 + column))))
    if column % 5 == 1:
        return f"{rng.lognormvariate(3, 1.2):.2f}"
    return f"{rng.gauss(0.5, 0.6):.6f}"


def find_split(columns, rows):
    """Returns a split's words and the rows on each side, or none if these rows won't divide."""
    for _ in range(5 if len(rows) > 1 else 0):
        feature = rng.randrange(FEATURES)
        column = columns[feature]
        known = sorted(column[row] for row in rng.choices(rows, k=3) if column[row] is not None)
        if not known:
            continue
        threshold, default = known[len(known) // 2], rng.choice(["left", "right"])
        left, right = [], []
        for row in rows:
            value = column[row]
            goes_left = default == "left" if value is None else value < threshold
            (left if goes_left else right).append(row)
        if left and right:
            return f"split {feature} {threshold:.9g}", default, left, right
    return None


def grow(columns, row_count, max_depth, max_leaves, choose):
    """Returns a tree's lines. `choose` gives the position of the open leaf to split next."""
    lines = [None]
    leaves = [(0, 0, rng.sample(range(len(columns[0])), row_count))]
    while leaves and len(lines) < 2 * max_leaves - 1:
        at, depth, rows = leaves.pop(choose(leaves))
        found = find_split(columns, rows) if depth < max_depth else None
        if found:
            words, default, left, right = found
            first = len(lines)
            lines[at] = f"{words} {first} {first + 1} {default}"
            lines += [None, None]
            leaves += [(first, depth + 1, left), (first + 1, depth + 1, right)]
    return [f"{at} {line or f'leaf {rng.gauss(0, 0.1):.7g}'}\n" for at, line in enumerate(lines)]


def by_size(leaves):
    return rng.choices(range(len(leaves)), [len(rows) ** 0.3 for _, _, rows in leaves])[0]


def write_load(folder):
    rows = [[field(column) for column in range(FEATURES)] for _ in range(200_000)]
    with open(f"{folder}/rows.csv", "w") as out:
        out.writelines(",".join(row) + "\n" for row in rows)

    columns = [[float(text) if text else None for text in column] for column in zip(*rows[:20_000])]
    with open(f"{folder}/model.txt", "w") as out:
        out.write(f"features {FEATURES}\n")
        for name, count, *shape in [
            ("boosted", 500, 800, 8, 256, lambda _: 0),
            ("uneven", 300, 4_000, 16, 127, by_size),
            ("forest", 100, 6_100, 24, 6_100, lambda _: -1),
        ]:
            out.write(f"ensemble {name}\n")
            for _ in range(count):
                out.writelines(["tree\n"] + grow(columns, *shape))


write_load(sys.argv[1])
