// A report often lists just the worst few of many faults, and then the rest needn't be sorted.

// Moves the first `count` items to the front, in order, and leaves the rest behind them in any.
pub fn sort_first<T: Plain>(edit items: [T], count: Size, is_before: fn(T, T) -> Bool) {
  claim items.size == old items.size and every item in items {
    any was in old items { identical(item, was) }
  }

  if count == 0 { return }
  for index in 1..items.size {
    item = items[index]
    last = min(index, count - 1)
    if index > last and not is_before(item, items[last]) { continue }

    place = items[..last].partition_point(other => not is_before(item, other))
    items[index] = items[last]
    items.copy_items(place, place + 1, last - place)
    items[place] = item
  }
}

// The item that a sort would put first.
pub fn first<T: Plain>(items: [T], is_before: fn(T, T) -> Bool) -> T? {
  var best = try items.first()
  for item in items[1..] {
    if is_before(item, best) { best = item }
  }

  best
}

test "the first few are those of a full sort, and none is lost" (numbers: List<u8>, count: u8) {
  var ranked = copy numbers
  sort_first(edit ranked, count % 8, (a, b) => a < b)
  expect ranked.first_items(count % 8) == numbers.sorted().first_items(count % 8)
  expect first(numbers, (a, b) => a < b) == numbers.min()
  expect ranked.sorted() == numbers.sorted()
}
