// All of someone's sketches, one of which is open.
import ./formula { Formula }
import ./ids { Ids }
import ./sketch { Sketch }

// Names a requirement whatever its letter and its formula are. Ids aren't saved, so each tab has
// its own.
pub data RequirementId { sketch: Int, requirement: Int }

// The index of a requirement's sketch, and its own index there.
pub data Place { sketch: Int, index: Int }

pub type Notebook {
  pub readonly sketches: List<Sketch>,
  pub readonly open: Int,
  sketch_ids: Ids,
  requirement_ids: List<Ids>,
} where 0 <= open < sketches.size
  claim @sketch_ids.list.size == @sketches.size and @requirement_ids.size == @sketches.size
  claim every i, sketch in @sketches { @requirement_ids[i].list.size == sketch.requirements.size }

pub fn Notebook.new(sketches: [Sketch]) -> Notebook {
  Notebook {
    sketches,
    open: 0,
    sketch_ids: Ids(sketches.size),
    requirement_ids: sketches.map(sketch => Ids(sketch.requirements.size)),
  }
}

pub fn Notebook.open_id(self) -> Int { @sketch_ids.list[@open] }

pub fn Notebook.open_requirements(self) -> List<RequirementId> {
  claim result.size == @sketches[@open].requirements.size
  claim every index, id in result { @find(id) == Place { sketch: @open, index } }

  @requirement_ids[@open].list.map(requirement => RequirementId { sketch: @open_id(), requirement })
}

pub fn Notebook.find(self, id: RequirementId) -> Place? {
  sketch = try @sketch_ids.list.find(id.sketch)
  Place { sketch, index: try @requirement_ids[sketch].list.find(id.requirement) }
}

pub fn Notebook.formula(self, id: RequirementId) -> Formula? {
  place = try @find(id)
  @sketches[place.sketch].requirements[place.index]
}

pub fn Notebook.with_open(self, open: Int) -> Notebook { Notebook { ..self, open } }

// Replaces the open sketch, whose requirements have to be in their old places.
pub fn Notebook.with_edited(self, sketch: Sketch) -> Notebook {
  require sketch.requirements.size >= @sketches[@open].requirements.size
  claim keeps_places(self, result)

  added = sketch.requirements.size - @sketches[@open].requirements.size
  @with_replaced(sketch, @requirement_ids[@open].grown_by(added))
}

// A sketch's last requirement can't be removed.
pub fn Notebook.without_requirement(self, index: Int) -> Notebook {
  claim every id: RequirementId {
    if @find(id) is some(place) {
      if place.sketch != @open or place.index < index or @sketches[@open].requirements.size == 1 {
        result.find(id) == place
      } else if place.index == index {
        result.find(id) is none
      } else {
        result.find(id) is some(now) and now.sketch == @open and now.index == place.index - 1
      }
    }
  }

  claim every id: RequirementId {
    result.formula(id) is none or result.formula(id) == @formula(id)
  }

  var sketch = copy @sketches[@open]
  if sketch.requirements.size == 1 { return self }
  sketch.remove_requirement(index)
  @with_replaced(sketch, @requirement_ids[@open].without(index))
}

fn Notebook.with_replaced(self, sketch: Sketch, its_ids: Ids) -> Notebook {
  proved require its_ids.list.size == sketch.requirements.size

  var sketches = @sketches, requirement_ids = @requirement_ids
  sketches[@open] = sketch
  requirement_ids[@open] = its_ids
  Notebook { ..self, sketches, requirement_ids }
}

pub fn Notebook.with_added(self, sketch: Sketch) -> Notebook {
  claim is_all_but_open(@sketches, result) and identical(result.sketches[result.open], sketch)
  claim keeps_places(self, result)

  Notebook {
    sketches: @sketches + [sketch],
    open: @sketches.size,
    sketch_ids: @sketch_ids.grown_by(1),
    requirement_ids: @requirement_ids + [Ids(sketch.requirements.size)],
  }
}

// The last sketch can't be removed.
pub fn Notebook.without_open(self) -> Notebook {
  claim if @sketches.size == 1 {
    identical(result, self)
  } else {
    is_all_but_open(result.sketches, self)
  }

  claim every id: RequirementId {
    if @sketches.size > 1 {
      result.formula(id) == if id.sketch == @open_id() { none } else { @formula(id) }
    }
  }

  if @sketches.size == 1 { return self }
  Notebook {
    sketches: @sketches[..@open] + @sketches[@open + 1..],
    open: max(@open - 1, 0),
    sketch_ids: @sketch_ids.without(@open),
    requirement_ids: @requirement_ids[..@open] + @requirement_ids[@open + 1..],
  }
}

// Takes the sketches that another tab has saved. The open one stays open, whether it was edited in
// its place or has moved.
pub fn Notebook.with_sketches(self, sketches: [Sketch]) -> Notebook {
  require not sketches.is_empty()

  spec are_others_in_place = sketches.size == @sketches.size
    and every i, sketch in sketches { i == @open or sketch == @sketches[i] }

  claim result.sketches == sketches
  claim if are_others_in_place or sketches.get(@open) == @sketches[@open] {
    result.open == @open
  } else if sketches.has(@sketches[@open]) {
    result.sketches[result.open] == @sketches[@open]
  }

  edited: read Sketch? = sketches.get(@open)
  is_in_place = edited == @sketches[@open]
    or (edited is some(it) and sketches == @sketches[..@open] + [it] + @sketches[@open + 1..])
  open: Int = if is_in_place {
    @open
  } else {
    sketches.find(@sketches[@open]) else min(@open, sketches.size - 1)
  }

  sketch_ids = @sketch_ids.following(@sketches, sketches)
  requirement_ids = List.filled_by(sketches.size, at => {
    formulas = sketches[at].requirements
    from = @sketch_ids.list.find(sketch_ids.list[at]) else return Ids(formulas.size)
    @requirement_ids[from].following(@sketches[from].requirements, formulas)
  })

  Notebook { sketches, open, sketch_ids, requirement_ids }
}

// Opens the sketch that's new or different. If one has gone, there's nothing to show.
pub fn Notebook.open_at_change_from(self, before: Notebook) -> Notebook {
  claim identical(result.sketches, @sketches)

  if @sketches.size < before.sketches.size { return self }
  for open, sketch in @sketches {
    if before.sketches.get(open) != sketch { return @with_open(open) }
  }

  self
}

// Whether these are all of the notebook's sketches, in order, apart from its open one.
spec fn is_all_but_open(sketches: [Sketch], notebook: Notebook) -> Bool {
  sketches.size == notebook.sketches.size - 1 and every i, sketch in sketches {
    identical(sketch, notebook.sketches[if i < notebook.open { i } else { i + 1 }])
  }
}

spec fn keeps_places(before: Notebook, after: Notebook) -> Bool {
  every id: RequirementId { before.find(id) is none or after.find(id) == before.find(id) }
}
