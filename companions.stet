// Finds what else has to be kept along with some items.

import ./selection { Selection }
import ./trim { Item }

// `is_found` is all false between searches. It's kept so that a search only pays for what it finds.
pub type Finder { is_found: List<Bool> }

pub fn Finder.new(count: Size) -> Finder { Finder { is_found: List.filled(count, false) } }

// Returns the omitted items among `wanted`, their companions, those items' companions and so on,
// once each. If there's a `room`, it stops and returns none when their sizes add up to more.
pub fn Finder.group(
  edit self,
  items: [Item],
  selection: Selection,
  wanted: [Size],
  room: i128?,
) -> List<Size>? {
  var found = List<Size>()
  for at in wanted { @add(selection, at, edit found) }

  var done = 0, size: i128 = 0
  while done < found.size {
    item = items[found[done]]
    size += item.size
    if room is some(limit) and size > limit { break }
    for companion in item.companions { @add(selection, companion, edit found) }
    done += 1
  }

  for at in found { @is_found[at] = false }
  if done == found.size { found } else { none }
}

fn Finder.add(edit self, selection: Selection, at: Size, edit found: List<Size>) {
  if @is_found[at] or selection.has(at) { return }
  @is_found[at] = true
  found.push(at)
}
