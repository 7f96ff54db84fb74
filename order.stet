// Lists items once each, in the order in which they first appear.
part of statetable

// A Set keeps its order, so this serves both as a list and for lookups.
fn once_each<T: Key + Copy>(items: [T]) -> Set<T> {
  claim result.keys() == without_repeats(items)
  claim every item: T { result.has(item) == items.has(item) }

  Set.of(items)
}

// Lists just the wanted items in the same way. Neither function calls the other, since that's
// slower: filtering first copies every repeat, and `Set.of` beats this loop when all are wanted.
fn once_each_where<T: Key + Copy>(items: [T], is_wanted: fn(T) -> Bool) -> List<T> {
  claim every item: T { result.has(item) == (items.has(item) and is_wanted(item)) }
  claim result == without_repeats(items.filter(item => result.has(item)))

  var kept = Set<T>()
  for at, item in items {
    invariant kept.keys() == without_repeats(items[..at].filter(is_wanted))

    if is_wanted(item) { kept.add(item) }
  }

  wanted = kept.into_list()
  proof filter_same(items, is_wanted, item => wanted.has(item))
  wanted
}

// The claims say "once each, in order of first appearance" by `without_repeats`. The definitions
// after it are for what that can't say.

pub spec fn without_repeats<T: Key + Copy>(items: [T]) -> [T] {
  claim has_no_repeats(result) and follows(result, items)
  claim every item: T { result.has(item) == items.has(item) }

  last = items.last() else return []
  earlier = without_repeats(items[..items.size - 1])
  if earlier.has(last) { earlier } else { earlier + [last] }
}

// A list of permitted events joins two lists, so it takes this to say that they share no event.
pub spec fn has_no_repeats<T: Equal>(items: [T]) -> Bool {
  every i in 0..items.size {
    every j in 0..i { items[i] != items[j] }
  }
}

// Both are in `order`, and `a` first appears before `b` does. So they differ. This compares just
// two items, as a tie between routes and the order of an audit's pairs need.
pub spec fn comes_before<T: Key + Copy>(a: T, b: T, order: [T]) -> Bool {
  order.find(a) is some(i) and order.find(b) is some(j) and i < j
}

// The items are in the order in which they first appear in `order`, and none is repeated. This
// is a check on `without_repeats` itself, so that a slip there can't get past every claim that uses
// it.
pub spec fn follows<T: Key + Copy>(items: [T], order: [T]) -> Bool {
  opaque
  every j in 0..items.size {
    every i in 0..j { comes_before(items[i], items[j], order) }
  }
}
