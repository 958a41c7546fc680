// Made-up timings, since a test's clock doesn't move.
import extra/timing
import ./forests { Layout }
import ./measuring { BatchSize, Timing, Trial }

// `nanos_per_row` has a time for each layout, in order, which is the same in every round.
pub fn steady(depth: Size, batch_size: BatchSize, nanos_per_row: [F64]) -> Trial {
  by_round(depth, batch_size, nanos_per_row.map(nanos => List.filled(10, nanos)))
}

pub fn by_round(depth: Size, batch_size: BatchSize, nanos_per_row: [List<F64>]) -> Trial {
  timings = List.filled_by(nanos_per_row.size, index => Timing {
    layout: Layout.all[index],
    case: timing.Case { name: "", samples_ns: nanos_per_row[index].map(n => n * F64(batch_size)) },
  })

  Trial { depth, batch_size, timings }
}
