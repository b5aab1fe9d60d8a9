// Lemmas about sums whose terms may come in any order.

// If `b` has each item of `a` that counts for anything, its sum is at least as large.
pub proof fn subset_sum<T: Exact + Equal>(a: [T], b: [T], amount: fn(T) -> Int) {
  require a.all_distinct(x => x), every x in b { amount(x) >= 0 }
  require every x in a { amount(x) == 0 or b.has(x) }
  claim a.sum(amount) <= b.sum(amount)
  decreases a.size

  last = a.last() else return
  if b.find(last) is some(at) {
    subset_sum(a[..a.size - 1], b.without(at), amount)
  } else {
    subset_sum(a[..a.size - 1], b, amount)
  }
}

pub proof fn same_terms_same_sum<T: Exact + Equal>(a: [T], b: [T], amount: fn(T) -> Int) {
  require a.all_distinct(x => x), every x in a { amount(x) == 0 or (amount(x) > 0 and b.has(x)) }
  require b.all_distinct(x => x), every x in b { amount(x) == 0 or (amount(x) > 0 and a.has(x)) }
  claim a.sum(amount) == b.sum(amount)

  subset_sum(a, b, amount)
  subset_sum(b, a, amount)
}

pub spec fn without_repeats<T: Exact + Equal>(items: [T]) -> [T] {
  claim result.all_distinct(x => x)
  claim every x in items { result.has(x) }

  last = items.last() else return []
  earlier = without_repeats(items[..items.size - 1])
  if earlier.has(last) { earlier } else { earlier + [last] }
}
