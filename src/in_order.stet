// A plain stable sort for claims to use, and what proofs need to know about it. None of it runs.

// Items with equal keys stay in the order that they had.
pub spec fn in_order<T: Exact>(items: [T], key: fn(T) -> Int) -> [T] {
  claim result.size == items.size
  claim every j in 0..result.size {
    every i in 0..j { key(result[i]) <= key(result[j]) }
  }

  last = items.last() else return []
  rest = in_order(items[..items.size - 1], key)
  at = place(rest, key(last), key)
  rest[..at] + [last] + rest[at..]
}

// Returns the position just after the last item whose key is at most `limit`.
spec fn place<T: Exact>(items: [T], limit: Int, key: fn(T) -> Int) -> Int {
  claim 0 <= result <= items.size
  claim result == 0 or key(items[result - 1]) <= limit
  claim every i in result..items.size { key(items[i]) > limit }

  last = items.last() else return 0
  if key(last) <= limit { items.size } else { place(items[..items.size - 1], limit, key) }
}

// Returns the position that each item of `in_order` came from.
spec fn sources<T: Exact>(items: [T], key: fn(T) -> Int) -> [Int] {
  claim result.size == items.size

  last = items.last() else return []
  rest = sources(items[..items.size - 1], key)
  at = place(in_order(items[..items.size - 1], key), key(last), key)
  rest[..at] + [items.size - 1] + rest[at..]
}

proof fn sources_are_gathered<T: Exact>(items: [T], key: fn(T) -> Int) {
  spec from = sources(items, key)
  claim every i in 0..items.size {
    0 <= from[i] < items.size and identical(in_order(items, key)[i], items[from[i]])
  }

  if items.size > 0 { sources_are_gathered(items[..items.size - 1], key) }
}

proof fn sources_are_distinct<T: Exact>(items: [T], key: fn(T) -> Int, source: Int) {
  claim sources(items, key).count_of(source) == if 0 <= source < items.size { 1 } else { 0 }

  if items.size > 0 { sources_are_distinct(items[..items.size - 1], key, source) }
}

proof fn ties_stay_in_order<T: Exact>(items: [T], key: fn(T) -> Int, i: Int, j: Int) {
  require 0 <= i < j < items.size

  spec sorted = in_order(items, key)
  claim sources(items, key)[i] < sources(items, key)[j] or key(sorted[i]) < key(sorted[j])

  earlier = items[..items.size - 1]
  at = place(in_order(earlier, key), key(items[items.size - 1]), key)
  sources_are_gathered(earlier, key)
  if i != at and j != at {
    ties_stay_in_order(earlier, key, if i < at { i } else { i - 1 }, if j < at { j } else { j - 1 })
  }
}

// Any stable sort, such as std's, gives what `in_order` does.
pub proof fn any_stable_sort_agrees<T: Exact>(sorted: [T], items: [T], key: fn(T) -> Int) {
  require sorted.sorted((a, b) => key(a) < key(b))
  require keeps_ties(sorted, items, (a, b) => key(a) < key(b))

  claim identical(sorted, in_order(items, key))

  plain = in_order(items, key)
  from = sources(items, key)
  sources_are_gathered(items, key)
  prove every source in 0..items.size { from.count_of(source) == 1 } by {
    sources_are_distinct(items, key, source)
  }

  prove every j in 0..items.size {
    every i in 0..j { from[i] < from[j] or key(plain[i]) < key(plain[j]) }
  } by {
    ties_stay_in_order(items, key, i, j)
  }

  keeps_ties_by_indexes(plain, items, from, (a, b) => key(a) < key(b))
  stable_sorts_agree(sorted, plain, items, (a, b) => key(a) < key(b))
}

// It makes no difference whether items are left out before sorting or after.
pub proof fn filter_in_order<T: Exact>(items: [T], key: fn(T) -> Int, keep: fn(T) -> Bool) {
  claim identical(in_order(items.filter(keep), key), in_order(items, key).filter(keep))

  if items.last() is some(last) {
    earlier = items[..items.size - 1]
    filter_in_order(earlier, key, keep)
    rest = in_order(earlier, key)
    at = place(rest, key(last), key)
    low = rest[..at].filter(keep)
    high = rest[at..].filter(keep)
    prove identical(rest, rest[..at] + rest[at..])
    filter_join(rest[..at], rest[at..], keep)
    filter_join(rest[..at], [last], keep)
    filter_join(rest[..at] + [last], rest[at..], keep)
    prove every item in low { key(item) <= key(last) }
    prove every item in high { key(item) > key(last) }
  }
}

// What's true of every item still is after sorting.
pub proof fn in_order_keeps<T: Exact>(items: [T], key: fn(T) -> Int, holds: fn(T) -> Bool) {
  require every item in items { holds(item) }

  claim every item in in_order(items, key) { holds(item) }
}
