// Totals over a table's rows, for claims. The store's own can't look at a row's key, and so can't
// be of one day.

pub spec fn total<K: Key, V>(rows: SpecMap<K, V>, amount: fn(K, V) -> Int) -> Int {
  opaque
  rows.entry_list().sum(entry => amount(entry.key, entry.value))
}

// What the row under this key adds to a total, which is nothing if there's no such row.
pub spec fn part<K: Key, V>(rows: SpecMap<K, V>, key: K, amount: fn(K, V) -> Int) -> Int {
  if rows.get(key) is some(row) { amount(key, row) } else { 0 }
}

pub proof fn take_out<K: Key, V>(rows: SpecMap<K, V>, key: K, amount: fn(K, V) -> Int) {
  claim total(rows, amount) == part(rows, key, amount) + total(rows.without(key), amount)
}

pub proof fn at_most<K: Key, V>(
  a: SpecMap<K, V>,
  f: fn(K, V) -> Int,
  b: SpecMap<K, V>,
  g: fn(K, V) -> Int,
) {
  require every key: K { part(a, key, f) <= part(b, key, g) }
  decreases a.size() + b.size()
  claim total(a, f) <= total(b, g)

  // Take one key out of both, and go on with the rest.
  if (a.entry_list().first() else b.entry_list().first()) is some(first) {
    take_out(a, first.key, f)
    take_out(b, first.key, g)
    at_most(a.without(first.key), f, b.without(first.key), g)
  }
}

pub proof fn differs_at<K: Key, V>(
  a: SpecMap<K, V>,
  b: SpecMap<K, V>,
  key: K,
  amount: fn(K, V) -> Int,
) {
  require every other: K { other == key or identical(a.get(other), b.get(other)) }
  claim total(a, amount) - part(a, key, amount) == total(b, amount) - part(b, key, amount)

  // Without that key, neither total is more than the other.
  take_out(a, key, amount)
  take_out(b, key, amount)
  at_most(a.without(key), amount, b.without(key), amount)
  at_most(b.without(key), amount, a.without(key), amount)
}

pub proof fn adds_up<K: Key, V>(
  rows: SpecMap<K, V>,
  whole: fn(K, V) -> Int,
  f: fn(K, V) -> Int,
  g: fn(K, V) -> Int,
) {
  require every key: K {
    part(rows, key, whole) == part(rows, key, f) + part(rows, key, g)
  }

  decreases rows.size()
  claim total(rows, whole) == total(rows, f) + total(rows, g)

  // Take one key out of all three, and go on with the rest.
  if rows.entry_list().first() is some(first) {
    take_out(rows, first.key, whole)
    take_out(rows, first.key, f)
    take_out(rows, first.key, g)
    adds_up(rows.without(first.key), whole, f, g)
  }
}

pub proof fn same<K: Key, V>(rows: SpecMap<K, V>, f: fn(K, V) -> Int, g: fn(K, V) -> Int) {
  require every key: K { part(rows, key, f) == part(rows, key, g) }
  claim total(rows, f) == total(rows, g)

  // Neither is more than the other.
  at_most(rows, f, rows, g)
  at_most(rows, g, rows, f)
}

pub proof fn is_zero<K: Key, V>(rows: SpecMap<K, V>, amount: fn(K, V) -> Int) {
  require every key: K { part(rows, key, amount) == 0 }
  claim total(rows, amount) == 0

  // It is its own double.
  adds_up(rows, amount, amount, amount)
}
