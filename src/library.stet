// The teacher's drawings. A drawing refers to its components and holds no copy of their strokes,
// which is why correcting a component corrects every character that uses it.
import ./geometry { Area, Stroke, squeeze }

pub type Id = Int

pub data Placement { component: Id, area: Area }
pub type Part = stroke(Stroke) | component(Placement)

// A character or a component. Its parts are in the order that they're written.
pub data Drawing {
  name: Text,
  meaning: Text = "",
  is_in_lesson: Bool = false,
  parts: List<Part> = [],
}

pub fn Drawing.title(self) -> Text {
  if @meaning.is_empty() { @name } else { "{@name}  {@meaning}" }
}

pub table Refusal   | message: Str {
  unknown_component | "it would use a component that doesn't exist"
  contains_itself   | "a drawing can't contain itself"
  still_used        | "other drawings use it"
}

// `levels` is the evidence that no drawing contains itself.
pub type Library { pub readonly drawings: Map<Id, Drawing>, levels: Map<Id, Size> }
  // Every component that a drawing uses exists, and is on a lower level than that drawing.
  claim is_complete(@drawings)
  claim is_layered(@drawings, @levels)

spec fn is_complete(drawings: Map<Id, Drawing>) -> Bool {
  every _, drawing in drawings {
    every part in drawing.parts {
      if part is :component(placed) { drawings.has(placed.component) }
    }
  }
}

spec fn is_layered(drawings: Map<Id, Drawing>, levels: Map<Id, Size>) -> Bool {
  every id, drawing in drawings {
    every part in drawing.parts {
      if part is :component(placed) { level(levels, placed.component) < level(levels, id) }
    }
  }
}

fn level(levels: Map<Id, Size>, id: Id) -> Size { levels.get(id) else 0 }

fn Drawing.any_component(self, test: fn(Id) -> Bool) -> Bool {
  @parts.any(part => part is :component(placed) and test(placed.component))
}

// Raises each drawing until it's above its components. Fewer are left to raise in each round,
// unless some drawing contains itself.
fn find_levels(drawings: Map<Id, Drawing>) -> Map<Id, Size> {
  proved require is_complete(drawings)

  claim if succeeds { is_layered(drawings, result) } else { fails Refusal.contains_itself }
  claim every ranks: Map<Id, Size> { succeeds or not is_layered(drawings, ranks) }

  var levels = Map<Id, Size>(), last_raised = drawings.size
  spec var top = 0
  loop {
    // Those that were raised last are on the top level, and all the others are high enough.
    invariant every id: Id { level(levels, id) <= top }
    invariant every id, _ in drawings {
      level(levels, id) == top or not is_too_low(drawings, levels, id)
    }

    invariant last_raised == drawings.keys().count(id => level(levels, id) == top)

    too_low = drawings.keys().filter(id => is_too_low(drawings, levels, id))
    if too_low.is_empty() { return levels }
    prove too_low.size == drawings.keys().count(id => is_too_low(drawings, levels, id))
    prove is_too_low(drawings, levels, too_low[0]) and drawings.keys().has(too_low[0])
    prove every ranks: Map<Id, Size> {
      if is_layered(drawings, ranks) { too_low.size < last_raised }
    } by {
      one_is_high_enough(drawings, levels, top, ranks)
    }

    if too_low.size >= last_raised { fail Refusal.contains_itself }
    spec before = levels
    for at, id in too_low {
      invariant every other: Id {
        level(levels, other) == level(before, other) + if too_low[..at].has(other) { 1 } else { 0 }
      }

      levels[id] = level(levels, id) + 1
    }

    prove every id in drawings.keys() {
      (level(levels, id) == top + 1) == is_too_low(drawings, before, id)
    }

    proof count_same(
      drawings.keys(),
      id => level(levels, id) == top + 1,
      id => is_too_low(drawings, before, id),
    )
    last_raised = too_low.size
    spec top += 1
  }
}

// Unless there's a cycle, one of the drawings on the top level uses no other that's on it.
proof fn one_is_high_enough(
  drawings: Map<Id, Drawing>,
  levels: Map<Id, Size>,
  top: Int,
  ranks: Map<Id, Size>,
) {
  require is_complete(drawings), is_layered(drawings, ranks)
  require every id: Id { level(levels, id) <= top }
  require every id, _ in drawings {
    level(levels, id) == top or not is_too_low(drawings, levels, id)
  }

  require drawings.keys().any(id => is_too_low(drawings, levels, id))

  claim drawings.keys().count(id => is_too_low(drawings, levels, id))
    < drawings.keys().count(id => level(levels, id) == top)

  if drawings.keys().filter(id => level(levels, id) == top).min_by(id => level(ranks, id))
      is some(lowest) {
    prove not is_too_low(drawings, levels, lowest)
  }
}

fn is_too_low(drawings: Map<Id, Drawing>, levels: Map<Id, Size>, id: Id) -> Bool {
  drawings[id].any_component(component => level(levels, component) >= level(levels, id))
}

pub fn Library.empty() -> Library { Library { drawings: Map(), levels: Map() } }

pub fn Library.of(take drawings: Map<Id, Drawing>) -> Library {
  claim if succeeds { identical(result.drawings, old drawings) }
  claim (fails Refusal.unknown_component) == not is_complete(old drawings)

  // Any levels that put each drawing above its components show that none contains itself.
  claim every ranks: Map<Id, Size> {
    if is_layered(old drawings, ranks) { never fails Refusal.contains_itself }
  }

  if drawings.any((_, drawing) => drawing.any_component(id => not drawings.has(id))) {
    fail Refusal.unknown_component
  }

  levels = find_levels(drawings)
  Library { drawings, levels }
}

// Adds a drawing or replaces one.
pub fn Library.put(edit self, id: Id, drawing: Drawing) {
  // A correction to a drawing's own strokes is never refused.
  claim if adds_no_component(old @drawings, id, drawing) { succeeds }

  claim if fails { identical(self, old self) } else { @drawings.get(id) == drawing }
  claim every other: Id {
    other == id or @drawings.get(other) == (old @drawings).get(other)
  }

  var drawings = copy @drawings
  drawings[id] = drawing
  self = Library.of(drawings)
}

// The drawing uses only components that the one it replaces did, if there is one.
spec fn adds_no_component(drawings: Map<Id, Drawing>, id: Id, drawing: Drawing) -> Bool {
  every part in drawing.parts {
    if part is :component(placed) {
      drawings.get(id) is some(before) and has_part(before, placed.component)
    }
  }
}

spec fn has_part(drawing: Drawing, component: Id) -> Bool {
  any part in drawing.parts { part is :component(placed) and placed.component == component }
}

pub fn Library.add(edit self, drawing: Drawing) -> Id {
  claim if drawing.parts.all(part => part is :stroke(_)) { succeeds }
  claim if succeeds {
    not (old @drawings).has(result) and @drawings.get(result) == drawing
  }

  claim if fails { identical(self, old self) }
  claim every other: Id {
    (succeeds and other == result) or @drawings.get(other) == (old @drawings).get(other)
  }

  var id = @drawings.size + 1
  while @drawings.has(id) { id += 1 }
  @put(id, drawing)
  id
}

pub fn Library.lesson(self) -> List<Id> {
  // It has the ticked drawings, each once and in the library's order.
  claim every id: Id { result.has(id) == (@drawings.get(id)?.is_in_lesson == true) }
  claim result == @drawings.keys().filter(id => result.has(id))

  @drawings.keys().filter(id => @drawings[id].is_in_lesson)
}

// Returns the drawings that have this one as a part.
pub fn Library.users(self, id: Id) -> List<Id> {
  @drawings.keys().filter(user => @drawings[user].any_component(component => component == id))
}

// Returns the drawings that can be a part of this one, which are those that don't contain it.
pub fn Library.usable_in(self, id: Id) -> List<Id> {
  var containers = Set.of([id])
  for other in @drawings.keys().sorted_by(other => level(@levels, other)) {
    if @drawings[other].any_component(component => containers.has(component)) {
      containers.add(other)
    }
  }

  @drawings.keys().filter(other => not containers.has(other))
}

pub fn Library.remove(edit self, id: Id) {
  claim fails == any _, user in old @drawings { has_part(user, id) }
  claim if fails { identical(self, old self) } else { not @drawings.has(id) }
  claim every other: Id {
    other == id or @drawings.get(other) == (old @drawings).get(other)
  }

  if not @users(id).is_empty() { fail Refusal.still_used }
  @drawings.retain((other, _) => other != id)
}

// Returns a drawing's strokes in the teacher's order.
pub fn Library.strokes(self, id: Id) -> List<Stroke> {
  require @drawings.has(id)

  claim result == written(self, id, @drawings[id].parts.size)
  claim result.size == homes(self, id, @drawings[id].parts.size).size
  claim terminates
  decreases level(@levels, id)

  var strokes = List<Stroke>()
  for at, part in @drawings[id].parts {
    // Each part adds what one more step of `written` does.
    invariant strokes == written(self, id, at)
    invariant strokes.size == homes(self, id, at).size

    match part {
      :stroke(stroke) => strokes.push(stroke)
      :component(placed) => strokes.append(squeeze(@strokes(placed.component), placed.area))
    }
  }

  strokes
}

// The strokes of a drawing's first parts. A component gives those that it has in this library.
spec fn written(library: Library, id: Id, part_count: Int) -> [Stroke] {
  decreases (level(library.levels, id), max(part_count, 0))

  drawing = library.drawings.get(id) else return []
  last = drawing.parts.get(part_count - 1) else return []
  earlier = written(library, id, part_count - 1)
  match last {
    :stroke(stroke) => earlier + [stroke]
    :component(placed) => {
      inner = written(library, placed.component, library.drawings[placed.component].parts.size)
      if inner.size > Size.max_items() { return [] }  // No real list is this long.
      earlier + squeeze(inner, placed.area)
    }
  }
}

// Two strokes are of one family if they're siblings: both drawn directly in the character, or both
// directly in the same placed copy of a component. A family is known by its first stroke's
// position.
pub type Family = Size

// Returns the family of each of a drawing's strokes.
pub fn Library.families(self, id: Id) -> List<Family> {
  require @drawings.has(id)

  claim result.size == @strokes(id).size
  claim are_families_of(result, homes(self, id, @drawings[id].parts.size))
  claim terminates
  decreases level(@levels, id)

  var families = List<Family>(), own: Family? = none
  for at, part in @drawings[id].parts {
    invariant are_families_of(families, homes(self, id, at))
    invariant every i, home in homes(self, id, at) { home.is_empty() == (own == families[i]) }
    invariant if own is some(family) { family < families.size }

    start = families.size
    match part {
      :stroke(_) => {
        family = own else start
        families.push(family)
        own = family
      }
      :component(placed) => families.append(@families(placed.component).map(inner => start + inner))
    }
  }

  families
}

// Two strokes are of one family exactly when they have the same home.
spec fn are_families_of(families: [Family], homes: [[Int]]) -> Bool {
  families.size == homes.size and every a in 0..families.size {
    families[a] <= a
      and every b in 0..families.size { (families[a] == families[b]) == (homes[a] == homes[b]) }
  }
}

// The home of each stroke of a drawing's first parts. That's the way to the copy that it's directly
// in, as the position of a part in each drawing, starting with this one. It's empty for its own.
spec fn homes(library: Library, id: Id, part_count: Int) -> [[Int]] {
  claim every home in result { home.is_empty() or home[0] < part_count }
  decreases (level(library.levels, id), max(part_count, 0))

  drawing = library.drawings.get(id) else return []
  last = drawing.parts.get(part_count - 1) else return []
  earlier = homes(library, id, part_count - 1)
  match last {
    :stroke(_) => earlier + [[]]
    :component(placed) => {
      inner = homes(library, placed.component, library.drawings[placed.component].parts.size)
      earlier + inner.map(home => [part_count - 1] + home)
    }
  }
}
