// Matches the items of a list's earlier version with those of its later one, in several passes.

pub type Pairing { pub readonly earlier_of: List<Size?>, pub readonly later_of: List<Size?> }
  // Partners point at each other, so no item has two.
  claim every later, partner in @earlier_of {
    if partner is some(earlier) { earlier < @later_of.size and @later_of[earlier] == later }
  }

pub fn Pairing.new(earlier_count: Size, later_count: Size) -> Pairing {
  Pairing {
    earlier_of: List.filled<Size?>(later_count, none),
    later_of: List.filled<Size?>(earlier_count, none),
  }
}

// Pairs two items, unless either has a partner already. So earlier passes win.
pub fn Pairing.join(edit self, earlier: Size, later: Size) {
  require earlier < @later_of.size, later < @earlier_of.size

  if @later_of[earlier] is none and @earlier_of[later] is none {
    @later_of[earlier] = later
    @earlier_of[later] = earlier
  }
}

pub fn Pairing.free_earlier(self) -> List<Size> { free(@later_of) }
pub fn Pairing.free_later(self) -> List<Size> { free(@earlier_of) }

fn free(partners: [Size?]) -> List<Size> {
  var found = List<Size>()
  for at, partner in partners {
    if partner is none { found.push(at) }
  }

  found
}

// Groups positions by their keys. One that has no key is left out.
pub fn group<K: Key + Owned + Copy>(positions: [Size], key: fn(Size) -> K?) -> Map<K, List<Size>> {
  var groups = Map<K, List<Size>>()
  for at in positions {
    if key(at) is some(found) { groups.get_or_insert(found, []).push(at) }
  }

  groups
}

// Pairs the free items that have equal keys, the first with the first and so on.
pub fn Pairing.join_in_order<K: Key + Owned + Copy>(
  edit self,
  earlier_key: fn(Size) -> K?,
  later_key: fn(Size) -> K?,
) {
  laters = group(@free_later(), later_key)
  if laters.is_empty() { return }
  for key, earliers in group(@free_earlier(), earlier_key) {
    for nth, earlier in earliers { @join(earlier, laters.get(key)?.get(nth) else break) }
  }
}

// Returns the pairs whose key no other of these items has.
pub fn unique_pairs<K: Key + Owned + Copy>(
  earliers: [Size],
  laters: [Size],
  earlier_key: fn(Size) -> K?,
  later_key: fn(Size) -> K?,
) -> List<(Size, Size)> {
  later_groups = group(laters, later_key)
  var pairs = List<(Size, Size)>()
  for key, positions in group(earliers, earlier_key) {
    if positions is [earlier] and later_groups.get(key) is some([later]) {
      pairs.push((earlier, later))
    }
  }

  pairs
}

// Pairs the most alike first. `likeness` is none for two that mustn't be paired.
pub fn Pairing.join_likeliest(
  edit self,
  earliers: [Size],
  laters: [Size],
  likeness: fn(Size, Size) -> Int?,
) {
  var offers = List<(Int, Size, Size)>()
  for earlier in earliers {
    for later in laters {
      if likeness(earlier, later) is some(score) { offers.push((score, earlier, later)) }
    }
  }

  offers.sort_by_int(((score, _, _)) => -score)
  for (_, earlier, later) in offers { @join(earlier, later) }
}

// Returns how much of the larger set the two share, as a percentage.
pub fn overlap(first: Set<Text>, second: Set<Text>) -> Int {
  if first.is_empty() { return 0 }
  100 * first.count(item => second.has(item)) / max(first.size, second.size)
}

pub fn positions(count: Size) -> List<Size> { List.filled_by<Size>(count, at => at) }
