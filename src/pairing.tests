test "equal keys pair in order, and a later pass takes only what's left" {
  (before, after) = ("abab".bytes, "bbcb".bytes)
  var pairs = Pairing.new(4, 4)
  pairs.join_in_order(at => some(before[at]), at => some(after[at]))
  expect pairs.earlier_of == [1, 3, none, none]
  pairs.join_in_order(_ => some(0), _ => some(0))
  expect pairs.earlier_of == [1, 3, 0, 2]
}

test "a repeated key makes no unique pair" {
  (before, after) = ("aabc".bytes, "cabb".bytes)
  expect unique_pairs(positions(4), positions(4), at => some(before[at]), at => some(after[at]))
    == [(3, 0)]
}

test "the likeliest pair goes first" {
  var pairs = Pairing.new(2, 2)
  pairs.join_likeliest([0, 1], [0, 1], (earlier, later) => if later == 0 { earlier } else { none })
  expect pairs.earlier_of == [1, none]
}
