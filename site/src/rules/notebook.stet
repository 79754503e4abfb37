// All of someone's sketches, one of which is open.
import ./sketch { Sketch }

pub data Notebook { sketches: List<Sketch>, open: Int = 0 } where 0 <= open < sketches.size

pub fn Notebook.with_added(self, sketch: Sketch) -> Notebook {
  claim is_all_but_open(@sketches, result) and identical(result.sketches[result.open], sketch)

  Notebook { sketches: @sketches + [sketch], open: @sketches.size }
}

// The last sketch can't be removed.
pub fn Notebook.without_open(self) -> Notebook {
  claim if @sketches.size == 1 {
    identical(result, self)
  } else {
    is_all_but_open(result.sketches, self)
  }

  if @sketches.size == 1 { return self }
  Notebook { sketches: @sketches[..@open] + @sketches[@open + 1..], open: max(@open - 1, 0) }
}

// Takes the sketches that another tab has saved. The open one stays open, whether it was edited in
// its place or has moved.
pub fn Notebook.with_sketches(self, sketches: [Sketch]) -> Notebook {
  require not sketches.is_empty()

  spec are_others_in_place = sketches.size == @sketches.size
    and every i, sketch in sketches { i == @open or sketch == @sketches[i] }

  claim result.sketches == sketches
  claim if are_others_in_place or sketches.get(@open) == @sketches[@open] {
    result.open == @open
  } else if sketches.has(@sketches[@open]) {
    result.sketches[result.open] == @sketches[@open]
  }

  edited: read Sketch? = sketches.get(@open)
  is_in_place = edited == @sketches[@open]
    or (edited is some(it) and sketches == @sketches[..@open] + [it] + @sketches[@open + 1..])
  if is_in_place { return Notebook { sketches, open: @open } }
  Notebook { sketches, open: sketches.find(@sketches[@open]) else min(@open, sketches.size - 1) }
}

// Opens the sketch that's new or different. If one has gone, there's nothing to show.
pub fn Notebook.open_at_change_from(self, before: Notebook) -> Notebook {
  claim identical(result.sketches, @sketches)

  if @sketches.size < before.sketches.size { return self }
  for open, sketch in @sketches {
    if before.sketches.get(open) != sketch { return Notebook { sketches: @sketches, open } }
  }

  self
}

// Whether these are all of the notebook's sketches, in order, apart from its open one.
spec fn is_all_but_open(sketches: [Sketch], notebook: Notebook) -> Bool {
  sketches.size == notebook.sketches.size - 1 and every i, sketch in sketches {
    identical(sketch, notebook.sketches[if i < notebook.open { i } else { i + 1 }])
  }
}
