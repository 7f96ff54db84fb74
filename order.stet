// Lists items once each, in the order in which they first appear.
part of statetable

// Lists the items that are wanted, in the order in which they first appear.
fn once_each<T: Key + Copy>(items: [T], is_wanted: fn(T) -> Bool) -> List<T> {
  claim every item: T { result.has(item) == (items.has(item) and is_wanted(item)) }

  claim follows(result, items)

  var kept = Set<T>()
  for at, item in items {
    invariant every other: T {
      kept.has(other) == (items[..at].has(other) and is_wanted(other))
    }

    invariant follows(kept.keys(), items)

    if is_wanted(item) { kept.add(item) }
  }

  kept.keys()
}

// Claims about order are written in terms of these definitions.

pub spec fn without_repeats<T: Key + Copy>(items: [T]) -> [T] {
  claim has_no_repeats(result)
  claim every item: T { result.has(item) == items.has(item) }

  last = items.last() else return []
  earlier = without_repeats(items[..items.size - 1])
  if earlier.has(last) { earlier } else { earlier + [last] }
}

pub spec fn has_no_repeats<T: Equal>(items: [T]) -> Bool {
  every i in 0..items.size {
    every j in 0..i { items[i] != items[j] }
  }
}

// Both are in `order`, and `a` first appears before `b` does. So they differ.
pub spec fn comes_before<T: Key + Copy>(a: T, b: T, order: [T]) -> Bool {
  order.find(a) is some(i) and order.find(b) is some(j) and i < j
}

// The items are in the order in which they first appear in `order`, and none is repeated.
pub spec fn follows<T: Key + Copy>(items: [T], order: [T]) -> Bool {
  opaque
  every j in 0..items.size {
    every i in 0..j { comes_before(items[i], items[j], order) }
  }
}
