import random
import ./timings { by_round, steady }

fn leads(advice: Advice) -> List<Text> {
  advice.rivals.map(
    rival => "{rival.standing.layout.name} {rival.lead?.to_fixed(1) else "unclear"}"
  )
}

test "the layout that's fastest at every batch size is recommended" {
  advice = recommend([steady(8, 1, [40.0, 10.0, 20.0]), steady(8, 16, [20.0, 5.0, 10.0])], 8)
  expect advice.best.layout == :breadth_first
  expect leads(advice) == ["linked 4.0", "complete 2.0"] and advice.exceptions == []
}

test "each batch size counts the same, however slow its rows are" {
  advice = recommend([steady(8, 1, [100.0, 400.0, 200.0]), steady(8, 256, [8.0, 8.0, 1.0])], 8)
  expect advice.best.layout == :complete
  expect leads(advice) == ["linked 2.0", "breadth_first 4.0"]
  expect advice.exceptions == [Exception { batch_size: 1, layout: :linked, lead: 2.0 }]
}

test "trees that were cut short don't count" {
  advice = recommend([steady(2, 1, [90.0, 90.0, 1.0]), steady(40, 1, [10.0, 20.0])], 40)
  expect advice.best.layout == :linked and leads(advice) == ["breadth_first 2.0"]
}

test "a tie, a tiny lead and a stopped clock are too close to call" {
  trial = steady(1, 1, each([9.0, 9.0, 9.0], [100.0, 101.0, 104.0], [0.0, 0.0, 0.0]))
  advice = recommend([trial], 1)
  expect advice.best.layout == :linked and front_runners(trial) == Layout.all
  expect leads(advice) == ["breadth_first unclear", "complete unclear"] and advice.exceptions == []
}

test "a lead that the rounds don't agree on is too close to call" {
  trial = by_round(1, 1, [[5.0, 30.0, 5.0, 30.0, 5.0], [10.0, 10.0, 10.0, 10.0, 10.0]])
  expect front_runners(trial) == [:linked, :breadth_first]
  expect leads(recommend([trial], 1)) == ["breadth_first unclear"]
}

// Linked is steadily a little faster at one size, and far slower at another. It's only ahead
// overall because of a third, where the machine was busy during most of the other layout's turns.
test "a clear win at one batch size doesn't make a noisy lead clear" {
  noisy = by_round(1, 256, [List.filled(10, 10.0), [80.0, 9.0, 80.0, 9.0, 80.0].repeat(2)])
  advice = recommend([steady(1, 1, [10.0, 11.0]), steady(1, 16, [20.0, 10.0]), noisy], 1)
  expect advice.best.layout == :linked and front_runners(noisy) == [:linked, :breadth_first]
  expect leads(advice) == ["breadth_first unclear"]
}

test "a lead can be clear although a slow batch size had fewer rounds" {
  slow = by_round(1, 4096, [List.filled(7, 10.0), List.filled(6, 20.0)])
  expect leads(recommend([steady(1, 1, [10.0, 20.0]), slow], 1)) == ["breadth_first 2.0"]
}

// A steady time, which on a busy machine is far longer in some of the 12 rounds.
fn random_rounds(edit rng: random.Rng) -> List<F64> {
  usual = 10 + rng.below(20)
  slow_rounds = rng.below(2) * rng.below(12)
  List.filled_by(12, _ => F64(if rng.below(12) < slow_rounds { 8 * usual } else { usual }))
}

test "a lead is clear if every round has it, and never if a quarter go the other way" (seed: u64) {
  var rng = random.new(seed)
  times = List.filled_by(3, _ => List.filled_by(2, _ => random_rounds(edit rng)))
  advice = recommend(List.filled_by(3, i => by_round(4, 1 << (4 * i), times[i])), 4)
  best = Int(advice.best.layout)
  rival = advice.rivals[0]

  // A round's lead over the three batch sizes, cubed.
  cubes = List.filled_by(12, round => {
    ratios = times.map(pair => pair[1 - best][round] / pair[best][round])
    ratios[0] * ratios[1] * ratios[2]
  })

  overall_lead = rival.standing.nanos_per_row / advice.best.nanos_per_row
  if cubes.count(cube => cube < 0.999) >= 3 or overall_lead <= 1.05 {
    expect rival.lead is none
  } else if cubes.all(cube => cube > 1.16) {
    expect rival.lead == overall_lead
  }
}

test "a trial's winner has to beat both of the others" {
  expect front_runners(steady(1, 1, [20.0, 30.0, 10.0])) == [:complete]
  expect front_runners(steady(1, 1, [10.1, 30.0, 10.0])) == [:linked, :complete]
}

// The least product has the least geometric mean, and whole numbers multiply exactly.
test "no layout is faster overall than the one recommended" (times: [[u8; 3]; 2]) {
  trials = List.filled_by(2, i => steady(4, 1 + 15 * i, times[i].map(time => F64(time) + 1.0)))
  products = List.filled_by(3, k => (Int(times[0][k]) + 1) * (Int(times[1][k]) + 1))
  expect products[Int(recommend(trials, 4).best.layout)] == products.min()
}

test "a layout's times are found by its name, whatever their order in a trial" {
  var second = steady(8, 16, [20.0, 5.0, 10.0])
  second.timings.reverse()
  advice = recommend([steady(8, 1, [40.0, 10.0, 20.0]), second], 8)
  expect advice.best.layout == :breadth_first
  expect leads(advice) == ["linked 4.0", "complete 2.0"] and advice.exceptions == []
}

test "a layout that another beat at every batch size is never recommended" (times: [[u16; 3]; 4]) {
  trials = List.filled_by(4, i => steady(4, 1 << (4 * i), times[i].map(time => F64(time) + 1.0)))
  best = Int(recommend(trials, 4).best.layout)
  for other in 0..3 { expect times.any(trial => trial[best] <= trial[other]) }
}
