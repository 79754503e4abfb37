// Each letter is an item. The result has the place that each came from, or a + if it's new.
fn traced(before: Str, after: Str) -> Text {
  ids = Ids(before.size).following(before.bytes, after.bytes)
  ids.list.map(id => if id < before.size { "{id}" } else { "+" }).join("")
}

test traced {
  // Edited in place.
  "abc", "axc"  => "012"
  "ab", "bb"    => "01"
  "aab", "xxy"  => "012"

  // Added, or brought back.
  "ab", "abb"   => "01+"
  "ab", "aba"   => "01+"
  "bb", "abb"   => "+01"
  "aa", "aba"   => "0+1"

  // Removed.
  "abc", "bc"   => "12"
  "aba", "ba"   => "12"
  "aba", "aa"   => "02"
  "abb", "bb"   => "12"
  "abb", "ab"   => "0+"
  "aabb", "abb" => "+23"

  // Several changes at once.
  "abc", "bcd"  => "12+"
  "abcd", "bxd" => "123"
  "ab", "x"     => "+"
}
