// Finds the items of a list by a key, without a search of them all.

pub type Index<K: Key + Copy + Owned> { positions: Map<K, List<Int>> = Map() }

pub fn Index.new<K: Key + Copy + Owned>() -> Index<K> { Index {} }

pub spec fn Index.has(self, key: K, at: Int) -> Bool {
  @positions.get(key) is some(filed) and filed.has(at)
}

// Files the item at position `at` under `key`. An item may have several keys.
pub fn Index.add(edit self, key: K, at: Int) {
  claim every other: K {
    every each: Int {
      @has(other, each) == ((old self).has(other, each) or (other == key and each == at))
    }
  }

  edit filed = @positions.get_or_insert(key, [])
  if filed.last() != at { filed.push(at) }
}

// How many positions `find` would have to go through.
pub fn Index.count(self, keys: [K]) -> Int { keys.sum(key => @positions.get(key)?.size else 0) }

// Returns the positions that are filed under any of `keys`, once each and in order.
pub fn Index.find(self, keys: [K]) -> List<Int> {
  claim result.all_distinct(at => at)
  claim every key in keys {
    every at: Int {
      if @has(key, at) { result.has(at) }
    }
  }

  var found = List<Int>()
  for key in keys { found.extend(@positions.get(key) else continue) }
  found.sort()
  found.dedup()
  found
}

// A sum may skip the items that add nothing.
pub proof fn sum_at<T: Exact>(items: [T], positions: [Int], f: fn(T) -> Int) {
  require positions.all_distinct(at => at)
  require every at, item in items { positions.has(at) or f(item) == 0 }
  decreases items.size
  claim positions.sum(at => if items.get(at) is some(item) { f(item) } else { 0 }) == items.sum(f)

  if items.size > 0 { sum_at(items[..items.size - 1], positions, f) }
}

test "an item is found once, under however many of its keys" {
  var index = Index<Text>.new()
  for (key, at) in [("a", 0), ("b", 1), ("b", 1), ("a", 2), ("b", 2), ("c", 3)] {
    index.add(key, at)
  }

  expect index.find(["b", "a", "b", "z"]) == [0, 1, 2]
  expect index.count(["a", "b", "z"]) == 4
}
