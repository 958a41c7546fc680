# Reviews

## 2027-01-07, at 5963c81
Two bugs, both of speed on models with many features. I found no wrong score, size or leaf, no
panic, and no recommendation over the budget.

### Bugs
This writes the files for both. The times are from 4 cores, with nothing else running.

    def model(path, features, ensembles, trees):
        with open(path, 'w') as f:
            f.write(f'features {features}\n')
            for k in range(ensembles):
                f.write(f'ensemble c{k}\n')
                for t in range(trees):
                    f.write(f'tree\n0 split {(k + t) % features} 0.5 1 2 left\n1 leaf 0\n2 leaf 1\n')

    def rows(path, features, count):
        open(path, 'w').write(('1' + ',' * (features - 1) + '\n') * count)

    model('a.txt', 50_000, 20, 100); rows('a.csv', 50_000, 4096)
    model('b.txt', 50_000, 1000, 10); model('b1.txt', 50_000, 1, 10_000); rows('b.csv', 50_000, 20_000)

**1. On a wide model, `bench` spends minutes outside its timing, whatever `--time` is.**
- Input: `bench a.txt a.csv`. That's the shape of a text classifier, with 20 classes and 50,000
  mostly missing features, on the 4,096 rows that README.md asks for.
- Right: about 50 s, or a few seconds with `--time 1ms`. README.md says that `bench` takes about
  `--time` for each number in its tables, which have 240. `score` reads and checks the same files in
  1.8 s and 0.9 GB.
- Seen: 356 s and 5.2 GB, and still 305 s with `--time 1ms`. With 500 features and `--time 1ms`, the
  same trees take 1.4 s. One ensemble of 100 trees of depth up to 8, with 100,000 features, took
  115 s and 9.4 GB for 7 s of timing.

**2. On a wide model with many ensembles, `score` takes minutes where the same trees take seconds.**
- Input: `score b.txt b.csv`, with 1,000 classes of 10 trees, 50,000 features and 20,000 rows.
- Right: under 10 s. `score b1.txt b.csv` walks as many trees of the same shape for the same rows,
  as one ensemble, in 5.0 s. Printing isn't the cost: 1,000 ensembles of 20 larger trees, with 50
  features, take 3.4 s for 20,000 rows.
- Seen: 146 s. With 20,000 features, 1,000 ensembles of those 20 larger trees took 69 s.

### For the owner to decide
Each of these looks deliberate or is a known gap, but could hurt a user. All but the last exit with 0
and no warning.
- **`--header` on a model with no names ignores the header.** Take test/cases/xgboost.json with
  `feature_names` emptied. The row `1,5,100` scores 9, and the same row as `100,5,1` under
  `bill,calls,months` scores 3.5. A file with no header loses its first row. Should it warn?
- **With `--header`, a file whose lines end in a bare CR is all header.** For
  `months,calls,bill,n\r1,5,100,a\r20,5,100,b\r`, `score` prints no scores.
- **A model in treebench's own format can be cut short unnoticed,** between trees or inside the last
  leaf's number. `size` accepts 12 of sample/model.txt's 293 shorter prefixes, and a lost tree makes
  the sizes too small. The format has no count or end mark.
- **Some lost parts of a saved model go unnoticed.** XGBoost's `num_class` of 3, with trees for only
  two classes, gives two ensembles. A split whose `left_children` item is changed to -1 becomes a
  leaf. LightGBM's file is accepted with its last tree removed, or with 4 trees for 3 classes.
- **`--max-slots` can overrule `--max-bytes`.** The ticket asks for the fastest layout within the
  budget, but one that `--max-slots` leaves out isn't tried, which by default is any complete layout
  over 1 GiB. With one full tree of 1,023 nodes and 65,537 features, `--max-bytes 9000 --max-slots 1000`
  warns and exits with 1, though complete takes 8,184 bytes.

### What was tried
- 3,000 generated models in the three formats, against a separate Python walk, through `score`,
  `size` and `bench --max-bytes` within a byte of a size. They had values at and beside thresholds,
  infinities, subnormals, missing features, pruned nodes, bare `NaN` inside and outside strings, odd
  names and white space, shuffled columns, CRLF, byte-order marks, and row counts around 16, 64 and
  4,096. All agreed.
- Sizes on both sides of the second array's limit and of depth 30, 2^24 features, and a tree
  2 million deep. Odd and extreme values of `--max-bytes`, `--batch`, children, classes and counts.
- Every prefix of four model files, each format's file twice over, JSON nested 100,000 deep, quoted
  fields, pipes, a folder, a full disk and closed streams.
- One ensemble four times in a model, and `--time` of 200ms against 2s. The winner stayed the same.
- Three slips at once in a scratch copy: taking no tree as deeper than 8 when choosing layouts and
  depths, timing the first layout under every name, and inverting the lead for one batch size.
  `stet prove` still passed, so those jobs rest on the tests.

## 2027-01-07, at c084118
A second look, mostly at whether `bench`'s times can be trusted. One new bug. I found no wrong score
or size, and no panic. The code hasn't changed, so the two bugs above are still open.

### Bug
**At the default `--time`, `bench` gives a clear lead to a layout that isn't faster.**
- Input: the usual load's `boosted` trees twice over, so 1,000 trees of depth 8, which take 3 MB as
  breadth-first and 4 MB as complete.

      python3 slow/make_load.py .
      head -4096 rows.csv > r.csv
      sed -n '/^ensemble boosted/,/^ensemble uneven/p' model.txt | grep -v ensemble > trees
      (printf 'features 50\nensemble boosted\n'; cat trees trees) > m.txt
      treebench bench m.txt r.csv --batch 128

- Right: complete, or "too close to call". Serving code keeps one layout, and when each runs by
  itself, complete is at least as fast. README.md only warns of "a much shorter `--time`".
- Seen: breadth-first in all 12 runs, and in 11 with a clear lead, from 1.21x to 2.41x, and no
  warning. These are medians of 12 runs of each, taken in turn, in nanoseconds per row:

  | Run | breadth-first | complete | Recommended |
  |-|-|-|-|
  | As above | 7,400 | 13,100 | breadth-first, 12 times |
  | With `--depth 8 --time 4s` | 6,900 | 6,700 | complete 10 times, and never clearly breadth-first |
  | Each layout alone, at the default `--time` | 7,200 | 6,600 | |

  `--max-bytes 3500000` times breadth-first alone. For complete, I used a scratch copy whose only
  change was to leave out the other two.
- With `trees` three times and `--batch 64`, complete measured 27,800, against 10,400 alone. With the
  usual four batch sizes, that model's winner was the same at `--time 2s`, but in batches of 16, both
  layouts' default times were about 2.5 times as long.
- The sizes that show this may depend on the processor. These are from 4 virtual cores with 2 MiB of
  L2 cache each, with nothing else of mine running.

### For the owner to decide
- **A large `--batch` takes far longer than `--time` for each number,** though README.md says "about".
  On the usual load, `--batch 200000 --time 1ms` took 109 s for 35 numbers.
- **Rows that come in similar groups are timed as if they didn't.** NOTES.md says so, but README.md
  doesn't. I recorded 800 groups of 256 rows that differ in two features, as in ranking, and used
  `--batch 256 --time 1s`. `forest` took 9,100 ns as breadth-first, against 2,300 on the first 4,096
  rows. For `uneven`, complete took 13,000 against 4,900. Neither winner changed.
- **Quotes mean nothing, even in an ignored column.** With test/cases/xgboost.json and the header
  `months,calls,bill,note`, the row `1,5,100,"Lee, A"` is refused. A quoted line break can add a row
  with no warning: `1,5,100,"a\n20,5,1,b"` gives two scores.
- **Rows that are cut short in their last field are scored.** For that model, `1,5,1` with no line end
  scores 5, where `1,5,100` scores 9. With one feature, a blank last line gets a score too.

### What was tried
- Repeated runs of `bench`, on up to 10,000 trees or 12 million nodes. Cut depths, an earlier
  ensemble and running on one core made no difference beyond the noise. Odd values of `--time`.
- Complete trees really built and walked at five depths from 25 to 30. A tile of rows with 2^24
  features, a JSON file over 4 GiB, 500,000 named columns in reverse, and 200,000 ensembles.
- Scores without AVX-512 (under valgrind), on one core, and through a pipe and a link. All agreed.
- Every byte and 11 Unicode spaces between trees, and 38 spellings of numbers, with underflow and
  exact ties. JSON with lone surrogates, escaped keys, and a model inside an attribute. Headers
  that are empty, repeated or followed by a byte-order mark.
