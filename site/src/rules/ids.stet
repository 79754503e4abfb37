// Ids for the items of a list, by which each is still known after it has moved or changed.

pub type Ids { pub readonly list: List<Int>, next: Int }
  claim every id in @list { id < @next }
  claim every later in 0..@list.size {
    every earlier in 0..later { @list[earlier] != @list[later] }
  }

pub fn Ids.new(count: Size) -> Ids {
  Ids { list: List.filled_by(count, index => Int(index)), next: count }
}

// Items have been added at the end.
pub fn Ids.grown_by(self, count: Size) -> Ids {
  Ids { list: @list + List.filled_by(count, index => @next + index), next: @next + count }
}

pub fn Ids.without(self, index: Int) -> Ids {
  Ids { list: @list[..index] + @list[index + 1..], next: @next }
}

// For a list that was changed out of sight. An item that can't be traced back gets a new id.
pub fn Ids.following<T: Equal>(self, before: [T], after: [T]) -> Ids {
  require before.size == @list.size
  claim result.list.size == after.size

  places = origins(before, after)
  Ids {
    list: List.filled_by(after.size, at => if places[at] is some(from) {
      @list[from]
    } else {
      @next + at
    }),
    next: @next + after.size,
  }
}

// Where each item of `after` was in `before`. One that's in each list just once is taken to be the
// same item, and the two sides of it are then compared separately.
fn origins<T: Equal>(before: [T], after: [T]) -> List<Int?> {
  claim result.size == after.size and are_in_order(result, before.size)

  for at, item in after {
    from = before.find(item) else continue
    if before.count(it => it == item) > 1 or after.count(it => it == item) > 1 { continue }
    left = origins(before[..from], after[..at])
    right = origins(before[from + 1..], after[at + 1..])
    return left + [some(Int(from))] + right.map(place => place.map(it => from + 1 + it))
  }

  origins_by_position(before, after)
}

// If the size is the same, the items were edited in place. Otherwise they're traced from each end,
// for as long as they're unchanged.
fn origins_by_position<T: Equal>(before: [T], after: [T]) -> List<Int?> {
  claim result.size == after.size and are_in_order(result, before.size)

  shrinkage = Int(before.size) - after.size
  var front: Size = 0, back: Size = after.size
  while front < after.size and before.get(front) == after[front] {
    invariant front <= before.size

    front += 1
  }

  while back > 0 and before.get(back - 1 + shrinkage) == after[back - 1] { back -= 1 }

  List.filled_by(after.size, at => {
    if shrinkage > 0 and back <= at < front {
      none  // One of two equal neighbors has gone, and there's no telling which.
    } else if shrinkage == 0 or at < front {
      some(Int(at))
    } else if at >= back and at + shrinkage >= front {
      some(at + shrinkage)
    } else {
      none
    }
  })
}

// Whether the known places are inside a list of this size, and each is past all those before it.
spec fn are_in_order(places: [Int?], size: Int) -> Bool {
  every at, place in places {
    if place is some(from) {
      0 <= from < size and every earlier in 0..at {
        if places[earlier] is some(it) { it < from }
      }
    }
  }
}
