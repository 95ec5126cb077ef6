import random
import ../geometry { Point, Stroke, squeeze, step }
import ../sketches {
  area, bar, characters, compared, hard_characters, level_lines, moved_by, post, sketch, sketch_one,
  study, thanks,
}
import ../starter

fn marks_for(model: [Stroke], attempt: [Stroke]) -> List<Found?> {
  mark(figure.as_drawn(model), figure.as_drawn(attempt))
}

fn found(drawn: Size, shape: Shape = :forward, out_of_turn_with: Size? = none) -> Found? {
  Found { drawn, shape, out_of_turn_with }
}

expect marks_for([bar(), post()], [bar(), post()]) == [found(0), found(1)]
expect marks_for([bar(), bar()], [bar(), bar()]) == [found(0), found(1)]
expect marks_for([bar(), post()], []) == [none, none]
expect marks_for([], [bar()]).is_empty()

test "a stroke can be both backward and out of turn" {
  expect marks_for([bar(), post()], [post().reversed(), bar()])
    == [found(1, :forward, 1), found(0, :backward, 0)]
}

test "a stroke of the right shape isn't missing, even in the far corner" {
  expect marks_for(sketch("0,0 4,0"), sketch("24,24 20,24")) == [found(0, :backward)]
}

test "the right shape is preferred to a wrong one that's closer" {
  marks = marks_for([bar()], sketch("10,10 14,14 / 21,1 3,1"))
  expect marks == [found(1, :backward)] and extras(marks, 2) == [0]
}

test "a wrong shape is a try at the stroke if it's close" {
  dot = sketch_one("3,3 5,5")
  expect marks_for([dot], sketch("5,3 3,5")) == [found(0, :different)]
  expect marks_for([dot, bar()], sketch("5,3 3,5")) == [found(0, :different), none]
}

test "close means within seven steps" {
  model = sketch("2,2 2,4 / 24,12 24,24")
  expect marks_for(model, sketch("7,3 10,3")) == [found(0, :different), none]
  expect marks_for(model, sketch("8,3 10,3")) == [none, none]
}

test "a wrong shape that's far off is a try only in its turn, with the rest in place" {
  (dot, far_off) = (sketch_one("3,3 5,5"), sketch_one("20,18 18,20"))
  top = sketch_one("0,0 6,0")
  expect marks_for([dot], [far_off]) == [found(0, :different)]
  expect marks_for([top, dot], [top, far_off]) == [found(0), found(1, :different)]
  expect marks_for([top, dot], [far_off, top]) == [found(1), none]
  expect marks_for([top, dot], [far_off]) == [none, none]
}

// He draws two strokes with each other's shapes, and then these for a line of hers at height 20.
fn mark_with_shapes_exchanged(rest: [Stroke]) -> List<Found?> {
  model = sketch("4,10 8,10 / 12,8 12,12") + level_lines([20])
  marks_for(model, sketch("6,8 6,12 / 10,10 14,10") + rest)
}

test "two strokes that have each other's shapes are both crooked if every stroke sits on hers" {
  y = each(20 * step, 22 * step - 1)
  line = Stroke { points: [Point { x: 4 * step, y }, Point { x: 20 * step, y }] }
  expect mark_with_shapes_exchanged([line])
    == [found(0, :different), found(1, :different), found(2)]
}

test "they're exchanged if another stroke is two steps off, or ties with one more" {
  expect mark_with_shapes_exchanged(each(level_lines([22]), level_lines([19, 21])))
    == [found(1, :forward, 1), found(0, :forward, 0), found(2)]
}

test "a stroke that's sat on has the wrong shape though he drew its shape elsewhere" {
  dot = sketch_one("3,3 5,5")
  marks = marks_for([dot], sketch("13,13 15,15 / 5,3 3,5"))
  expect marks == [found(1, :different)] and extras(marks, 2) == [0]
}

test "a missing or an extra stroke doesn't put the rest out of turn" {
  expect marks_for(level_lines([4, 12, 20]), level_lines([4, 20])) == [found(0), none, found(1)]
  expect marks_for(level_lines([4, 20]), level_lines([12, 4, 20])) == [found(1), found(2)]
}

test "lines that are all drawn a line too low are still in turn" {
  expect marks_for(level_lines([4, 9, 14]), level_lines([9, 14, 19]))
    == [found(0), found(1), found(2)]
}

test "one stroke that's left until last is the only one blamed" {
  expect marks_for(level_lines([4, 8, 12, 16]), level_lines([8, 12, 16, 4]))
    == [found(3, :forward, 1), found(0), found(1), found(2)]
}

test "the stroke between two that are exchanged isn't blamed" {
  expect marks_for(level_lines([4, 12, 20]), level_lines([20, 12, 4]))
    == [found(2, :forward, 1), found(1), found(0, :forward, 0)]
}

// `order` lists the teacher's strokes as the pupil drew them. Returns the ones that this stroke is
// on the wrong side of, and is at least as far from its turn as.
fn wrongly_passed(order: [Int], taught: Int) -> List<Int> {
  at = order.find(taught) else return []
  passed = order[..at].filter(other => other > taught) + order[at..].filter(other => other < taught)
  passed.filter(other => turns_from_due(order, other) <= turns_from_due(order, taught))
}

fn turns_from_due(order: [Int], taught: Int) -> Int {
  (some(at), some(due)) = (order.find(taught), order.sorted().find(taught)) else panic("it's drawn")
  (at - due).abs()
}

fn expect_order(marks: [Found?], order: [Int]) {
  for taught, marked in marks {
    expect marked?.drawn == order.find(taught)
    expect marked?.out_of_turn_with == wrongly_passed(order, taught).min()
  }
}

// The order in which a pupil draws her strokes, and whether he draws each of them backward.
data Writing { order: List<Int>, is_backward: List<Bool> }

fn any_writing(
  count: Size,
  edit rng: random.Rng,
  left_out: Int = 0,
  shuffled_one_in: Int = 2,
  backward_one_in: Int = 4,
) -> Writing {
  var order = List.filled_by(count, taught => taught)
  if rng.below(shuffled_one_in) == 0 { rng.shuffle(edit order) }
  for _ in 0..left_out { _ = order.remove(rng.below(order.size)) }
  Writing { order, is_backward: List.filled_by(count, _ => rng.below(backward_one_in) == 0) }
}

// `strokes` are the pupil's versions of the model's, in her order and direction.
fn Writing.attempt(self, strokes: [Stroke]) -> List<Stroke> {
  @order.map(taught => {
    if @is_backward[taught] { strokes[taught].reversed() } else { strokes[taught] }
  })
}

// Each stroke that he drew gets its true turn, and its true direction unless it's crooked.
fn expect_told_apart(model: [Stroke], strokes: [Stroke], writing: Writing) {
  marks = marks_for(model, writing.attempt(strokes))
  expect_order(marks, writing.order)
  for taught in writing.order {
    if not has_its_shape(model[taught], strokes[taught]) { continue }
    direction: Shape = if writing.is_backward[taught] { :backward } else { :forward }
    expect marks[taught]?.shape == direction
  }
}

fn has_its_shape(taught: Stroke, drawn: Stroke) -> Bool {
  compared(taught, drawn).shape is not :different
}

test "strokes that are shuffled, reversed or left out are all told apart" (seed: u32) {
  var rng = random.new(seed)
  for model in characters() {
    expect model.all(stroke => has_its_shape(stroke, stroke))
    left_out = rng.below(3)
    writing = any_writing(model.size, edit rng, left_out, shuffled_one_in: 1, backward_one_in: 2)
    expect_told_apart(model, model, writing)
  }
}

test "a copy is told just what it reversed or shuffled, wherever in the square it is" (seed: u32) {
  var rng = random.new(seed)
  for character in characters() {
    (width, height) = (8 + rng.below(17), 8 + rng.below(17))
    small = squeeze(character, area(0, 0, width, height))
    model = moved_by(small, rng.below(25 - width), rng.below(25 - height))
    strokes = moved_by(small, rng.below(25 - width), rng.below(25 - height))
    expect_told_apart(model, strokes, any_writing(model.size, edit rng))
  }
}

test "the stroke that's left out of a copy in another quarter is the one that's missing" {
  model = squeeze(each(hard_characters()), area(1, 1, 12, 12))
  (right, down) = each((11, 0), (0, 11), (11, 11))
  strokes = moved_by(model, right, down)
  for left_out in 0..model.size {
    order = List.filled_by(model.size, taught => taught).filter(taught => taught != left_out)
    expect_order(marks_for(model, order.map(taught => strokes[taught])), order)
  }
}

test "a stroke that's moved by two turns or more is the only one out of turn" {
  model = each(study(), thanks())
  for moved in 0..model.size {
    for turn in 0..model.size {
      var attempt = copy model
      attempt.insert(turn, attempt.remove(moved))
      marks = marks_for(model, attempt)
      blamed = List
        .filled_by(model.size, taught => taught)
        .filter(taught => marks[taught]?.out_of_turn_with is not none)
      expect blamed == match (turn - moved).abs() {
        0 => List<Int>()
        1 => [min(moved, turn), max(moved, turn)]
        else => [moved]
      }
    }
  }
}

// Shrinks a stroke toward the top left corner, and then shifts it by up to a step each way.
fn sloppy(stroke: Stroke, edit rng: random.Rng) -> Stroke {
  (right, down) = (rng.below(2 * step), rng.below(2 * step))
  Stroke {
    points: stroke.points.map(point => Point {
      x: point.x * 4 / 5 + right,
      y: point.y * 4 / 5 + down,
    }),
  }
}

test "a small and untidy hand isn't called backward or out of turn" (seed: u32) {
  var rng = random.new(seed)
  for model in characters() {
    attempt = model.map(stroke => sloppy(stroke, edit rng))
    expect marks_for(model, attempt) == List.filled_by(model.size, drawn => found(drawn))
  }
}

fn is_in_its_place(model: [Stroke], taught: Int, drawn: Stroke) -> Bool {
  distances = model.map(stroke => compared(stroke, drawn).distance)
  distances.count(distance => distance <= distances[taught]) == 1
}

// Turns a stroke about its start, by up to 17 degrees either way.
fn tilted(stroke: Stroke, edit rng: random.Rng) -> Stroke {
  (pivot, slope) = (stroke.start(), rng.below(61) - 30)
  Stroke {
    points: stroke.points.map(
      point => Point.nearest(
        point.x - (point.y - pivot.y) * slope / 100,
        point.y + (point.x - pivot.x) * slope / 100,
      )
    ),
  }
}

test "a hand that tilts every stroke is told just what it reversed or shuffled" (seed: u32) {
  var rng = random.new(seed)
  for model in characters() {
    strokes = model.map(stroke => tilted(stroke, edit rng))
    expect marks_for(model, strokes).all(marked => marked?.shape == :forward)

    // A long line can swing into its neighbor's place, and README.md then promises no order.
    if every taught, stroke in strokes { is_in_its_place(model, taught, stroke) } {
      expect_told_apart(model, strokes, any_writing(model.size, edit rng))
    }
  }
}

// Moves each point by up to a step each way, which can make a short stroke crooked.
fn shaky(stroke: Stroke, edit rng: random.Rng) -> Stroke {
  Stroke {
    points: stroke.points.map(
      point => Point.nearest(
        point.x + (rng.below(3) - 1) * step,
        point.y + (rng.below(3) - 1) * step,
      )
    ),
  }
}

test "a hand that misses every corner by a step is told just what it reversed or shuffled" (
  seed: u32,
) {
  var rng = random.new(seed)
  for model in hard_characters() {
    // Pairing by place allows one crooked stroke, so he draws any other again.
    var strokes = List<Stroke>(), has_crooked = false
    for taught in model {
      var stroke = shaky(taught, edit rng)
      while has_crooked and not has_its_shape(taught, stroke) { stroke = shaky(taught, edit rng) }

      has_crooked = has_crooked or not has_its_shape(taught, stroke)
      strokes.push(stroke)
    }

    expect_told_apart(model, strokes, any_writing(model.size, edit rng))
  }
}

fn sits_on_its_own(model: [Stroke], taught: Int, attempt: [Stroke], drawn: Int) -> Bool {
  distances = attempt.map(stroke => compared(model[taught], stroke).distance)
  distances[drawn] < 2 * step
    and distances.count(distance => distance <= distances[drawn]) == 1
    and is_in_its_place(model, taught, attempt[drawn])
}

test "a shaky hand that sits on her strokes is told just what it shuffled, left out or added" (
  seed: u32,
) {
  var rng = random.new(seed)
  for model in hard_characters() {
    left_out_count = rng.below(3)
    writing = any_writing(model.size, edit rng, left_out_count)
    order = writing.order
    left_out = List.filled_by(model.size, taught => taught).filter(taught => not order.has(taught))
    var attempt = writing.attempt(model).map(stroke => shaky(stroke, edit rng))
    if left_out.is_empty() and rng.below(2) == 0 {
      attempt.append(moved_by([shaky(sketch_one("1,1 3,3"), edit rng)], rng.below(21), 20))
    }

    // README.md promises no order for a stroke that strays, or one that's like a missing one.
    is_within_limit = every drawn, taught in order {
      sits_on_its_own(model, taught, attempt, drawn)
        and (has_its_shape(model[taught], attempt[drawn])
          or not left_out.any(other => has_its_shape(model[other], attempt[drawn])))
    }

    if is_within_limit { expect_order(marks_for(model, attempt), order) }
  }
}

test "a traced stroke of an unfinished character isn't missing, however untidy the others are" {
  model = each(hard_characters())
  var rng = random.new(1)
  for _ in 0..600 {
    count = 2 + rng.below(3)
    traced = rng.below(count)
    attempt = List.filled_by(count, taught => {
      var stroke = copy model[taught]
      if taught != traced {
        for _ in 0..4 { stroke = shaky(stroke, edit rng) }
      }

      stroke
    })

    expect marks_for(model, attempt)[traced] is not none
  }
}

test "a moved character that's unfinished is told apart, though a stroke lands on one of hers" {
  order = [0, 1, 2, 3, 5]
  attempt = moved_by(order.map(taught => thanks()[taught]), 0, 3)
  expect attempt[4] == thanks()[6]
  expect_order(marks_for(thanks(), attempt), order)
}

// Draws a stroke straight from its start to within two steps of its end.
fn crooked(stroke: Stroke, edit rng: random.Rng) -> Stroke {
  (right, down) = ((rng.below(5) - 2) * step, (rng.below(5) - 2) * step)
  Stroke { points: [stroke.start(), Point.nearest(stroke.end().x + right, stroke.end().y + down)] }
}

test "a crooked stroke in its place never changes which is which, or which is out of turn" (
  seed: u32,
) {
  library = starter.library()
  var rng = random.new(seed)
  model = each(study(), thanks(), library.strokes(1 + rng.below(library.drawings.size)))
  for spoiled in 0..model.size {
    var strokes = copy model
    strokes[spoiled] = crooked(model[spoiled], edit rng)
    if not is_in_its_place(model, spoiled, strokes[spoiled]) { continue }

    writing = any_writing(model.size, edit rng)
    expect_order(marks_for(model, writing.attempt(strokes)), writing.order)
  }
}

test "an exact copy has no mistakes" (model: List<Stroke>) {
  expect marks_for(model, model) == List.filled_by(model.size, drawn => found(drawn))
}

// Marking compares every pair of strokes, so thousands of them would make this test slow.
type Picks = List<u8> where it.size <= 100

test "an exact copy has no mistakes where strokes lie on top of each other" (picks: Picks) {
  strokes = [bar(), bar().reversed(), post()]
  model = picks.map(pick => strokes[pick % 3])
  expect marks_for(model, model) == List.filled_by(model.size, drawn => found(drawn))
}
