// Long lists whose companions are scattered, which have to be trimmed within a test's time limit.

import trim { Item, Piece, Span, trim }

// Two jobs write to a log in turns, and each line needs the line before it from the same job. The
// first job's lines take 30, and the second's take each of `other_sizes` in rotation.
fn two_jobs(count: Size, other_sizes: [Size]) -> List<Item> {
  List.filled_by(count, at => Item {
    size: if at % 2 == 0 { 30 } else { other_sizes[at / 2 % other_sizes.size] },
    companions: if at < 2 { [] } else { [at - 2] },
  })
}

// The result that has the first job's first `kept` lines, and no others.
fn first_job_only(kept: Size, count: Size) -> List<Piece> {
  List.filled_by(2 * kept, at => {
    if at % 2 == 0 {
      :kept(Span { start: at, end: at + 1 })
    } else {
      :omitted(Span { start: at, end: if at == 2 * kept - 1 { count } else { at + 1 } })
    }
  })
}

test "a required job is kept when the lines between are short, but not worth keeping" {
  var items = two_jobs(100_000, [20, 5])
  items[99_998].is_required = true
  expect trim(items, 50_000 * (30 + 12), _ => 12) == first_job_only(50_000, 100_000)
}

test "a job is kept as far as it fits with its markers, when the latest lines matter most" {
  var items = two_jobs(50_000, each<List<Size>>([30], [20, 5]))
  for at in 0..items.size by 2 { items[at].priority = at + 1 }
  expect trim(items, 10_000 * (30 + 12), _ => 12) == first_job_only(10_000, 50_000)
}
