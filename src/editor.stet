// The teacher's work on one drawing. Each change goes straight into the library, so the characters
// that use the drawing are never out of date.
import ./checking/joins { Join }
import ./geometry { Area, Stroke, area_around, squeeze }
import ./library { Drawing, Id, Library, Part, Placement }
import ./pen { Pen }

pub type Mode =
  | drawing
  // The pen's next stroke replaces the selected one.
  | redrawing
  // She's choosing a component, and is at this position in the list of them.
  | choosing(Size)
  | squeezing(Squeezing)
  // The parts from this one to the selected one are to be saved as a component.
  | grouping(Size)
  // The joins are worked out once, since the drawing can't change while she reads them.
  | listing_joins(Frozen<List<Join>>)

// A component that isn't new replaces the selected part.
pub data Squeezing { placed: Placement, is_new: Bool }

data Snapshot { parts: List<Part>, selected: Size }

pub type Editor {
  pub readonly id: Id,
  pub pen: Pen = Pen.new(),
  pub readonly mode: Mode = :drawing,
  // A position among the drawing's parts, or 0 if it has none.
  pub readonly selected: Size = 0,
  history: List<Frozen<Snapshot>> = [],
}

pub fn Editor.new(id: Id) -> Editor { Editor { id } }

pub fn Editor.parts(self, library: Library) -> [Part] { library.drawings[@id].parts }

pub fn Editor.selected_part(self, library: Library) -> Part? { @parts(library).get(@selected) }

// Returns the first of the highlighted parts, and the position after the last.
pub fn Editor.highlighted(self) -> (Size, Size) {
  anchor = if @mode is :grouping(first) { first } else { @selected }
  (min(anchor, @selected), max(anchor, @selected) + 1)
}

// The selection wraps around at either end.
pub fn Editor.select_by(edit self, library: Library, offset: Int) {
  count = @parts(library).size
  if count > 0 { @selected = (@selected + offset).floor_mod(count) }
}

pub fn Editor.lift_pen(edit self, edit library: Library) {
  stroke = @pen.lift() else return
  if @mode is :redrawing {
    @replace_selected(edit library, :stroke(stroke))
  } else {
    @append(edit library, :stroke(stroke))
  }
}

pub fn Editor.rework_selected(edit self, library: Library) {
  match @selected_part(library) {
    some(:stroke(_)) => @mode = :redrawing
    some(:component(placed)) => @mode = :squeezing(Squeezing { placed, is_new: false })
    none => {}
  }
}

pub fn Editor.browse_components(edit self, position: Size) { @mode = :choosing(position) }

pub fn Editor.choose_component(edit self, library: Library, component: Id) {
  @mode = :squeezing(Squeezing { placed: unsqueezed(library, component), is_new: true })
}

pub fn Editor.squeeze_into(edit self, area: Area) {
  if edit @mode is :squeezing(squeezing) { squeezing.placed.area = area }
}

pub fn Editor.finish_squeezing(edit self, edit library: Library) {
  :squeezing(squeezing) = @mode else return
  part = Part.component(squeezing.placed)
  if squeezing.is_new { @append(edit library, part) } else { @replace_selected(edit library, part) }
}

pub fn Editor.list_joins(edit self, library: Library) {
  @mode = :listing_joins(Frozen.of(joins.listed(library.strokes(@id), library.families(@id))))
}

pub fn Editor.start_group(edit self, library: Library) {
  if @selected_part(library) is not none { @mode = :grouping(@selected) }
}

// Moves the highlighted parts into a new component, which takes their place. The drawing looks as
// it did, and follows the component from now on.
pub fn Editor.save_group(edit self, edit library: Library, name: Str, meaning: Str) {
  var parts = copy @parts(library)
  (first, end) = @highlighted()
  component = library.add(Drawing { name, meaning, parts: parts[first..end] })
  parts.remove_range(first, end)
  parts.insert(first, :component(unsqueezed(library, component)))
  @change(edit library, Snapshot { parts, selected: first })
}

pub fn Editor.reverse_selected(edit self, edit library: Library) {
  if @selected_part(library) is some(:stroke(stroke)) {
    @replace_selected(edit library, :stroke(stroke.reversed()))
  }
}

// Exchanges the selected part with the one at this offset in the stroke order.
pub fn Editor.reorder_selected(edit self, edit library: Library, offset: Int) {
  var parts = copy @parts(library)
  target = @selected + offset
  if not 0 <= target < parts.size { return }
  parts.swap(@selected, target)
  @change(edit library, Snapshot { parts, selected: target })
}

pub fn Editor.delete_selected(edit self, edit library: Library) {
  var parts = copy @parts(library)
  if parts.is_empty() { return }
  _ = parts.remove(@selected)
  @change(edit library, Snapshot { parts, selected: max(@selected - 1, 0) })
}

pub fn Editor.undo(edit self, edit library: Library) {
  if @history.pop() is some(earlier) { @store(edit library, earlier.value) }
}

// Whether something has been started and not finished.
pub fn Editor.is_busy(self) -> Bool { @pen.is_down() or @mode is not :drawing }

pub fn Editor.cancel(edit self) {
  @pen.discard()
  @mode = :drawing
}

fn Editor.append(edit self, edit library: Library, take part: Part) {
  parts = @parts(library)
  @change(edit library, Snapshot { parts: parts + [part], selected: parts.size })
}

fn Editor.replace_selected(edit self, edit library: Library, take part: Part) {
  var parts = copy @parts(library)
  parts[@selected] = part
  @change(edit library, Snapshot { parts, selected: @selected })
}

fn Editor.change(edit self, edit library: Library, next: Snapshot) {
  before = Snapshot { parts: @parts(library), selected: @selected }
  @store(edit library, next)
  @history.push(Frozen.of(before))
}

fn Editor.store(edit self, edit library: Library, next: Snapshot) {
  library.put(@id, Drawing { ..library.drawings[@id], parts: next.parts })
  @selected = next.selected
  @mode = :drawing
}

// Places a component where it was drawn, at its own size.
fn unsqueezed(library: Library, component: Id) -> Placement {
  Placement { component, area: area_around(library.strokes(component)) }
}

pub fn strokes_of(library: Library, part: Part) -> List<Stroke> {
  match part {
    :stroke(stroke) => [stroke]
    :component(placed) => squeeze(library.strokes(placed.component), placed.area)
  }
}
