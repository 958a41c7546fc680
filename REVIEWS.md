# Reviews

## 2027-01-07, at 5963c81
Two bugs, both of speed on models with many features. I found no wrong score, size or leaf, no
panic, and no recommendation over the budget.

### Bugs
This writes the files for both. The times are from 4 cores, with nothing else running.

    def model(path, features, ensembles, trees):
        with open(path, 'w') as f:
            f.write(f'features {features}\n')
            for k in range(ensembles):
                f.write(f'ensemble c{k}\n')
                for t in range(trees):
                    f.write(f'tree\n0 split {(k + t) % features} 0.5 1 2 left\n1 leaf 0\n2 leaf 1\n')

    def rows(path, features, count):
        open(path, 'w').write(('1' + ',' * (features - 1) + '\n') * count)

    model('a.txt', 50_000, 20, 100); rows('a.csv', 50_000, 4096)
    model('b.txt', 50_000, 1000, 10); model('b1.txt', 50_000, 1, 10_000); rows('b.csv', 50_000, 20_000)

**1. On a wide model, `bench` spends minutes outside its timing, whatever `--time` is.**
- Input: `bench a.txt a.csv`. That's the shape of a text classifier, with 20 classes and 50,000
  mostly missing features, on the 4,096 rows that README.md asks for.
- Right: about 50 s, or a few seconds with `--time 1ms`. README.md says that `bench` takes about
  `--time` for each number in its tables, which have 240. `score` reads and checks the same files in
  1.8 s and 0.9 GB.
- Seen: 356 s and 5.2 GB, and still 305 s with `--time 1ms`. With 500 features and `--time 1ms`, the
  same trees take 1.4 s. One ensemble of 100 trees of depth up to 8, with 100,000 features, took
  115 s and 9.4 GB for 7 s of timing.

**2. On a wide model with many ensembles, `score` takes minutes where the same trees take seconds.**
- Input: `score b.txt b.csv`, with 1,000 classes of 10 trees, 50,000 features and 20,000 rows.
- Right: under 10 s. `score b1.txt b.csv` walks as many trees of the same shape for the same rows,
  as one ensemble, in 5.0 s. Printing isn't the cost: 1,000 ensembles of 20 larger trees, with 50
  features, take 3.4 s for 20,000 rows.
- Seen: 146 s. With 20,000 features, 1,000 ensembles of those 20 larger trees took 69 s.

### For the owner to decide
Each of these looks deliberate or is a known gap, but could hurt a user. All but the last exit with 0
and no warning.
- **`--header` on a model with no names ignores the header.** Take test/cases/xgboost.json with
  `feature_names` emptied. The row `1,5,100` scores 9, and the same row as `100,5,1` under
  `bill,calls,months` scores 3.5. A file with no header loses its first row. Should it warn?
- **With `--header`, a file whose lines end in a bare CR is all header.** For
  `months,calls,bill,n\r1,5,100,a\r20,5,100,b\r`, `score` prints no scores.
- **A model in treebench's own format can be cut short unnoticed,** between trees or inside the last
  leaf's number. `size` accepts 12 of sample/model.txt's 293 shorter prefixes, and a lost tree makes
  the sizes too small. The format has no count or end mark.
- **Some lost parts of a saved model go unnoticed.** XGBoost's `num_class` of 3, with trees for only
  two classes, gives two ensembles. A split whose `left_children` item is changed to -1 becomes a
  leaf. LightGBM's file is accepted with its last tree removed, or with 4 trees for 3 classes.
- **`--max-slots` can overrule `--max-bytes`.** The ticket asks for the fastest layout within the
  budget, but one that `--max-slots` leaves out isn't tried, which by default is any complete layout
  over 1 GiB. With one full tree of 1,023 nodes and 65,537 features, `--max-bytes 9000 --max-slots 1000`
  warns and exits with 1, though complete takes 8,184 bytes.

### What was tried
- 3,000 generated models in the three formats, against a separate Python walk, through `score`,
  `size` and `bench --max-bytes` within a byte of a size. They had values at and beside thresholds,
  infinities, subnormals, missing features, pruned nodes, bare `NaN` inside and outside strings, odd
  names and white space, shuffled columns, CRLF, byte-order marks, and row counts around 16, 64 and
  4,096. All agreed.
- Sizes on both sides of the second array's limit and of depth 30, 2^24 features, and a tree
  2 million deep. Odd and extreme values of `--max-bytes`, `--batch`, children, classes and counts.
- Every prefix of four model files, each format's file twice over, JSON nested 100,000 deep, quoted
  fields, pipes, a folder, a full disk and closed streams.
- One ensemble four times in a model, and `--time` of 200ms against 2s. The winner stayed the same.
- Three slips at once in a scratch copy: taking no tree as deeper than 8 when choosing layouts and
  depths, timing the first layout under every name, and inverting the lead for one batch size.
  `stet prove` still passed, so those jobs rest on the tests.
