// Positions on both sides of the edges between blocks.
const positions: List<Size> = [0, 1, 63, 64, 65, 127, 128, 4_095, 4_096, 4_999]

type Pick = Int where 0 <= it < 10
type Step = add(Pick) | remove(Pick)

test "it finds the same next position as a plain set" (steps: List<Step>) {
  var set = PositionSet(5_000), model = Set<Size>()
  for step in steps {
    match step {
      :add(pick) => {
        set.add(positions[pick])
        model.add(positions[pick])
      }
      :remove(pick) => {
        set.remove(positions[pick], next: model.filter(at => at > positions[pick]).keys().min())
        _ = model.swap_remove(positions[pick])
      }
    }
  }

  for from in positions + [2, 200, 5_000] {
    expect set.first_from(from) == model.filter(at => at >= from).keys().min()
  }
}
