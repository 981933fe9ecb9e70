// Lemmas that compare two counts, whatever is being counted. Only proofs use this.

// If all that counts in a list with no repeats counts in another list too, that one has as many.
pub proof fn counts_no_more<T: Exact + Equal + Copy>(
  ids: [T],
  counts: fn(T) -> Bool,
  others: [T],
  other_counts: fn(T) -> Bool,
) {
  require ids.all_distinct(id => id)
  require every id in ids {
    if counts(id) { others.has(id) and other_counts(id) }
  }

  claim ids.count(counts) <= others.count(other_counts)

  if ids.last() is some(last) {
    rest = ids[..ids.size - 1]
    if others.find(last) is some(at) {
      prove others.without(at).count(other_counts)
        == others.count(other_counts) - Int(other_counts(last))
      counts_no_more(rest, counts, others.without(at), other_counts)
    } else {
      counts_no_more(rest, counts, others, other_counts)
    }
  }
}

// A looser test counts at least as many items, and more if some item passes only that one.
pub proof fn looser_test_counts_more<T: Exact>(
  items: [T],
  strict: fn(T) -> Bool,
  loose: fn(T) -> Bool,
) {
  require every item in items {
    if strict(item) { loose(item) }
  }

  claim items.count(strict) <= items.count(loose)
  claim if any item in items { loose(item) and not strict(item) } {
    items.count(strict) < items.count(loose)
  }

  if items.size > 0 {
    looser_test_counts_more(items[..items.size - 1], strict, loose)
  }
}
