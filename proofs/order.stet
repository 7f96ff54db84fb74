// Why a Set has its items in the order in which they first appear.
part of statetable

proof fn set_keeps_order<T: Key + Copy>(items: [T]) { claim follows(Set.of(items).keys(), items) }

proof fn set_drops_repeats<T: Key + Copy>(items: [T]) {
  claim Set.of(items).keys() == without_repeats(items)

  set_keeps_order(items)
  order_is_unique(Set.of(items).keys(), items)
}

// Only one list has each of the items once, in the order in which they first appear.
proof fn order_is_unique<T: Key + Copy>(keys: [T], items: [T]) {
  require follows(keys, items), every item: T { keys.has(item) == items.has(item) }
  decreases items.size

  claim keys == without_repeats(items)

  last = items.last() else {
    prove if keys.size > 0 { keys.has(keys[0]) }
    return
  }

  earlier = items[..items.size - 1]
  if earlier.has(last) {
    order_is_unique(keys, earlier)
  } else {
    prove keys[keys.size - 1] == last
    order_is_unique(keys[..keys.size - 1], earlier)
  }
}
