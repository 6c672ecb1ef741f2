// Finds what else has to be kept along with some items.

part proofs/companions

import ./selection { Selection }
import ./trim { Item, companions_exist }

// `is_found` is reused from one search to the next, so that each only pays for what it finds.
pub type Finder { pub readonly is_found: List<Bool> }
  claim every is_found in @is_found { not is_found }

// The most that a group's sizes may add up to, and the most items that it may have.
pub data Limit { size: i128, count: Int }

// The items that a search found, which are also what it cost. It isn't complete if it gave up at a
// limit.
pub data Group { found: List<Size>, is_complete: Bool }

pub fn Finder.new(count: Size) -> Finder {
  claim result.is_found.size == count

  Finder { is_found: List.filled(count, false) }
}

// Returns the omitted items among `wanted`, their companions, those items' companions and so on,
// once each. If there's a limit, it gives up when they're over it.
pub fn Finder.group(
  edit self,
  items: [Item],
  selection: Selection,
  wanted: [Int],
  limit: Limit?,
) -> Group {
  proved require items.size == @is_found.size and items.size == selection.sizes.size
  proved require companions_exist(items) and every at in wanted { 0 <= at < items.size }
  claim @is_found.size == old @is_found.size
  claim limit is not none or result.is_complete
  claim if result.is_complete {
    are_new(result.found, selection)
      and all_within(wanted, selection.history, result.found)
      and every at in result.found {
        all_within(items[at].companions, selection.history, result.found)
      }
  }

  claim if result.is_complete {
    every i, at in result.found { wanted.has(at) or is_named_earlier(items, result.found, i) }
  }

  var found = List<Size>()
  add_new(edit @is_found, edit found, selection, wanted)

  var done = 0, size: i128 = 0
  while done < found.size {
    // The items that are done have all of their companions kept or found.
    invariant every i in 0..done {
      all_within(items[found[i]].companions, selection.history, found)
    }

    decreases @is_found.count(is_found => not is_found) + found.size - done

    item = items[found[done]]
    size += item.size
    if limit is some(most) and (size > most.size or found.size > most.count) { break }
    add_new(edit @is_found, edit found, selection, item.companions)
    done += 1
  }

  for i, at in found {
    invariant every other in 0..items.size {
      if @is_found[other] { found[i..].has(other) }
    }

    @is_found[at] = false
  }

  is_complete = done == found.size
  Group { found, is_complete }
}

fn add_new(edit is_found: List<Bool>, edit found: List<Size>, selection: Selection, wanted: [Int]) {
  proved require is_found.size == selection.sizes.size
    and every at in wanted { 0 <= at < is_found.size }
  proved require marks(is_found, found) and are_new(found, selection)
  claim is_found.size == old is_found.size and marks(is_found, found) and are_new(found, selection)
  claim (old found).is_prefix_of(found) and all_within(wanted, selection.history, found)
  claim every i in (old found).size..found.size { wanted.has(found[i]) }
  claim is_found.count(flag => not flag) + found.size
    == (old is_found).count(flag => not flag) + old found.size

  for at in wanted {
    if is_found[at] or selection.has(at) { continue }
    is_found[at] = true
    found.push(at)
  }
}

// Takes what `Finder.group` found for one item, and returns the chain of companions that leads from
// that item to the last one found, which is the furthest from it.
pub fn longest_chain(items: [Item], group: [Size]) -> List<Size> {
  proved require every at in group { at < items.size }
  claim every at in result { at < items.size }

  var chain = List<Size>()
  for at in reverse group {
    if chain.last() is some(next) and not items[at].companions.has(next) { continue }
    chain.push(at)
  }

  chain.reversed()
}
