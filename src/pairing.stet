// Matches the items of a list's earlier version with those of its later one, in several passes.

pub type Pairing { pub readonly earlier_of: List<Size?>, pub readonly later_of: List<Size?> }
  // Partners point at each other, so no item has two.
  claim every later, partner in @earlier_of {
    if partner is some(earlier) { earlier < @later_of.size and @later_of[earlier] == later }
  }
  claim every earlier, partner in @later_of {
    if partner is some(later) { later < @earlier_of.size and @earlier_of[later] == earlier }
  }
  // No pass undoes an earlier one.
  claim every method { @extends(old self) }

pub spec fn Pairing.extends(self, before: Pairing) -> Bool {
  @earlier_of.size == before.earlier_of.size
    and @later_of.size == before.later_of.size
    and (every at, partner in before.earlier_of { partner is none or @earlier_of[at] == partner })
    and every at, partner in before.later_of { partner is none or @later_of[at] == partner }
}

pub fn Pairing.new(earlier_count: Size, later_count: Size) -> Pairing {
  Pairing {
    earlier_of: List.filled<Size?>(later_count, none),
    later_of: List.filled<Size?>(earlier_count, none),
  }
}

// Pairs two items, unless either has a partner already. So earlier passes win.
pub fn Pairing.join(edit self, earlier: Size, later: Size) {
  require earlier < @later_of.size, later < @earlier_of.size

  if @later_of[earlier] is none and @earlier_of[later] is none {
    @later_of[earlier] = later
    @earlier_of[later] = earlier
  }
}

pub fn Pairing.free_earlier(self) -> List<Size> { free(@later_of) }
pub fn Pairing.free_later(self) -> List<Size> { free(@earlier_of) }

fn free(partners: [Size?]) -> List<Size> {
  var found = List<Size>()
  for at, partner in partners {
    if partner is none { found.push(at) }
  }

  found
}

// Counts the items that come before the first with a partner.
pub fn free_run(partners: [Size?]) -> Size {
  partners.find_where(partner => partner is not none) else partners.size
}

// Groups positions by their keys. One that has no key is left out.
pub fn group<K: Key + Owned + Copy>(positions: [Size], key: fn(Size) -> K?) -> Map<K, List<Size>> {
  var groups = Map<K, List<Size>>()
  for at in positions {
    if key(at) is some(found) { groups.get_or_insert(found, []).push(at) }
  }

  groups
}

// Does what `join_equal` does, and only works out the keys that it needs.
pub fn Pairing.join_in_order<K: Key + Owned + Copy>(
  edit self,
  earlier_key: fn(Size) -> K?,
  later_key: fn(Size) -> K?,
) {
  later_keys = free_keys(@earlier_of, later_key)
  if later_keys.any(key => key is not none) {
    @join_equal(free_keys(@later_of, earlier_key), later_keys)
  }
}

fn free_keys<K: Owned>(partners: [Size?], key: fn(Size) -> K?) -> List<K?> {
  List.filled_by<K?>(partners.size, at => if partners[at] is none { key(at) } else { none })
}

// Pairs the free items that have equal keys, the first with the first and so on.
pub fn Pairing.join_equal<K: Key + Owned + Copy>(edit self, earlier_keys: [K?], later_keys: [K?]) {
  require earlier_keys.size == @later_of.size, later_keys.size == @earlier_of.size

  // Only equal keys are paired, and no two that have equal keys are both left free.
  claim every later, partner in @earlier_of {
    if partner is some(earlier) and (old @earlier_of)[later] is none {
      earlier_keys[earlier] == later_keys[later]
    }
  }

  claim every later, key in later_keys {
    if key is not none and @earlier_of[later] is none {
      every earlier, other in earlier_keys { other != key or @later_of[earlier] is not none }
    }
  }

  // Items that haven't changed keep their places, however many have the same key.
  spec is_unchanged = every at, key in later_keys {
    key is not none
      and at < earlier_keys.size
      and earlier_keys[at] == key
      and (old @earlier_of)[at] is none
      and (old @later_of)[at] is none
  }

  claim if is_unchanged {
    every at, partner in @earlier_of { partner == at }
  }

  var waiting = Map<K, List<Size>>()
  for at, key in reverse earlier_keys {
    invariant are_queued(waiting, earlier_keys, @later_of, at)

    if @later_of[at] is none and key is some(found) { waiting.get_or_insert(found, []).push(at) }
  }

  for at, key in later_keys {
    invariant @extends(old self) and are_queued(waiting, earlier_keys, @later_of, 0)
    invariant every later, partner in @earlier_of {
      if partner is some(earlier) and (old @earlier_of)[later] is none {
        later < at and earlier_keys[earlier] == later_keys[later]
      }
    }

    invariant every later in 0..at {
      if later_keys[later] is not none and @earlier_of[later] is none {
        every earlier, other in earlier_keys {
          other != later_keys[later] or @later_of[earlier] is not none
        }
      }
    }

    invariant if is_unchanged {
      every later in 0..at { @earlier_of[later] == later }
    }

    if @earlier_of[at] is not none { continue }
    edit queue = waiting.get(key else continue) else continue
    prove if is_unchanged {
      @later_of[at] is none and queue.has(at) and queue.last() == at
    }

    @join(queue.pop() else continue, at)
  }
}

// Whether each key has just the free items from `start` on that have it, with the first of them
// last.
spec fn are_queued<K: Key + Owned + Copy>(
  waiting: Map<K, List<Size>>,
  keys: [K?],
  partners: [Size?],
  start: Int,
) -> Bool {
  keys.size == partners.size
    and (every key, queue in waiting {
      (every at in queue {
        start <= at < keys.size and partners[at] is none and keys[at] == key
      })
        and every second in 0..queue.size {
          every first in 0..second { queue[first] > queue[second] }
        }
    })
    and every at, key in keys {
      if at >= start and partners[at] is none and key is some(found) {
        waiting.get(found) is some(queue) and queue.has(at)
      }
    }
}

// Returns the pairs whose key no other of these items has.
pub fn unique_pairs<K: Key + Owned + Copy>(
  earliers: [Size],
  laters: [Size],
  earlier_key: fn(Size) -> K?,
  later_key: fn(Size) -> K?,
) -> List<(Size, Size)> {
  later_groups = group(laters, later_key)
  var pairs = List<(Size, Size)>()
  for key, positions in group(earliers, earlier_key) {
    if positions is [earlier] and later_groups.get(key) is some([later]) {
      pairs.push((earlier, later))
    }
  }

  pairs
}

// Pairs the most alike first. `likeness` is none for two that mustn't be paired.
pub fn Pairing.join_likeliest(
  edit self,
  earliers: [Size],
  laters: [Size],
  likeness: fn(Size, Size) -> Int?,
) {
  var offers = List<(Int, Size, Size)>()
  for earlier in earliers {
    for later in laters {
      if likeness(earlier, later) is some(score) { offers.push((score, earlier, later)) }
    }
  }

  offers.sort_by_int(((score, _, _)) => -score)
  for (_, earlier, later) in offers { @join(earlier, later) }
}

// Returns how much of the larger set the two share, as a percentage.
pub fn overlap(first: Set<Text>, second: Set<Text>) -> Int {
  if first.is_empty() { return 0 }
  100 * first.count(item => second.has(item)) / max(first.size, second.size)
}

pub fn positions(count: Size) -> List<Size> { List.filled_by<Size>(count, at => at) }
