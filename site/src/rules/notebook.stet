// All of someone's sketches, one of which is open.
import ./sketch { Sketch }

pub data Notebook { sketches: List<Sketch>, open: Int = 0 } where 0 <= open < sketches.size

pub fn Notebook.with_added(self, sketch: Sketch) -> Notebook {
  Notebook { sketches: @sketches + [sketch], open: @sketches.size }
}

// The last sketch can't be removed.
pub fn Notebook.without_open(self) -> Notebook {
  if @sketches.size == 1 { return self }
  Notebook { sketches: @sketches[..@open] + @sketches[@open + 1..], open: max(@open - 1, 0) }
}
