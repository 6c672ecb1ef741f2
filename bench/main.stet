// Times the package on lists of several shapes. Its argument is their length, 50,000 by default.
// Each is timed as it is, then with every item able to be cut, and then with ample sizes too.

import trim { Item, trim }

type Shape = build_log | all_ranked | many_required | pairs | chain | ring | two_jobs

fn item_at(shape: Shape, at: Size, count: Size) -> Item {
  size = 10 + at * 7919 % 100
  scattered = 1 + at * 104_729 % 1009
  match shape {
    :build_log => Item {
      size,
      priority: if scattered < 5 { scattered } else { 0 },
      companions: [at - at % 500],
    }
    :all_ranked => Item { size, priority: scattered }
    :many_required => Item { size, is_required: at % 4 == 0 }
    :pairs => Item { size, priority: scattered, companions: [count - 1 - at] }
    :chain => Item { size, priority: at + 1, companions: [max(at - 1, 0)] }
    :ring => Item { size, priority: scattered, companions: [(at + 1) % count] }
    :two_jobs => Item { size: 5 + size % 20, priority: at + 1, companions: [max(at - 2, at % 2)] }
  }
}

fn time(name: Str, items: [Item], budget: Int) {
  started = Clock.monotonic()
  outcome = "{trim(items, budget, count => "[{count} omitted]".size).size} pieces" catch _ {
    "a shortfall"
  }

  Console.print("{name}, budget {budget}: {outcome} in {(Clock.monotonic() - started).ms()} ms")
}

fn main() {
  count = match Env.args() {
    [length] => Size(length.to_int() else panic("the length isn't a number"))
    else => 50_000
  }

  for shape in Shape.all {
    items = List.filled_by(count, at => item_at(shape, at, count))
    cuttable = items.map(item => Item { ..item, least_size: 8 })
    with_ample = cuttable.map(item => Item { ..item, ample_size: 16 })
    for budget in [2_000, items.sum(item => item.size) / 2] {
      time(shape.name, items, budget)
      time("{shape.name} with cuts", cuttable, budget)
      time("{shape.name} with ample sizes", with_ample, budget)
    }
  }
}
