import ./samples { packed_chains }
import ./timings { steady }

test "the table has every trial, and the verdict has its reasons" {
  trials = [
    steady(2, 1, [10.0, 10.0, 30.0]),
    steady(8, 1, [100.0, 400.0, 200.0]),
    steady(8, 256, [8.0, 8.0, 1.0]),
  ]

  expect findings("churn", 8, trials).lines() == [
    "",
    "Nanoseconds per row:",
    "   depth  batch  linked  breadth-first  complete  fastest",
    "cut to 2      1    10.0           10.0      30.0  linked or breadth-first",
    "       8      1   100.0          400.0     200.0  linked",
    "       8    256     8.0            8.0       1.0  complete",
    "",
    "Recommended for churn: complete",
    "  2.00x as fast as linked",
    "  4.00x as fast as breadth-first",
    "  but in batches of 1, linked is 2.00x as fast",
  ]
}

test "a layout that was left out has no time, and isn't compared" {
  expect findings("deep", 40, [steady(40, 1, [10.1, 10.0])]).lines()[3..] == [
    "   40      1    10.1           10.0         -  linked or breadth-first",
    "",
    "Recommended for deep: breadth-first",
    "  too close to call against linked",
  ]
}

test "the introduction only warns when there are few rows" {
  ensemble = Ensemble { name: "a", trees: packed_chains([1, 3]) }
  expect introduction(ensemble, 3, 4096)
    == "a: 2 trees, 10 nodes, depth 3\nThe 3 layouts reach the same leaves for 4,096 rows.\n"
  expect introduction(ensemble, 3, 4095).ends_with("Give it 4,096 or more.\n")
}

test "the layouts that are over the budget are named, and one with no size is over any" {
  ensemble = Ensemble { name: "a", trees: packed_chains([1, 3]) }
  expect too_large(ensemble, none) == "" and too_large(ensemble, 240) == ""
  expect too_large(ensemble, 239) == "Too large for --max-bytes 239, and not timed: linked\n"

  deep = Ensemble { name: "a", trees: packed_chains([31]) }
  expect too_large(deep, none) == "" and too_large(deep, Int.max_value()).ends_with(": complete\n")
}

test "a layout that can't hold the trees has no size" {
  expect memory(Ensemble { name: "a", trees: packed_chains([31]) })
    == "Bytes: linked 1512, breadth-first 504, complete -"
}

test "each row's scores get a line, in order" {
  columns = [List.filled_by(1200, row => F32(row)), List.filled(1200, F32(0.5))]
  expect score_lines(columns, 100, 1200)
    == List.filled_by(1100, row => "{100 + row},0.5\n").join("")
}

test "a score of any size is printed as digits that read back the same, or as inf or -inf" {
  for exponent in 0..=255 {
    for sign in [F32(1), F32(-1)] {
      score = sign * F32.from_bits(u32(exponent) << 23)
      line = score_lines([[score]], 0, 1)
      if exponent < 255 {
        expect line.trim_end().to_f32() == score
      } else {
        expect line == if score > 0.0 { "inf\n" } else { "-inf\n" }
      }
    }
  }
}
