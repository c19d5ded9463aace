// A map of those of the keys that have a value, in the order that they first come. It takes a list
// and not a closure, since a proof doesn't know that a closure's calls return if they build lists.
pub fn gathered<K: Key + Copy, V: Equal + Copy>(items: [(K, V?)]) -> Map<K, V> {
  claim every key: K { not result.has(key) or items.has((key, result.get(key))) }
  claim every item in items { item.1 is none or result.has(item.0) }

  var all = Map<K, V>()
  for item in items {
    if item.1 is some(value) { all[item.0] = value }
  }

  all
}
