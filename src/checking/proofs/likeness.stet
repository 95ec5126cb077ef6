// The steps behind the lemmas in likeness.
part of likeness

spec fn opposite(diagonal: Diagonal) -> Diagonal {
  Diagonal { is_rightward: not diagonal.is_rightward, is_downward: not diagonal.is_downward }
}

// A heading is rounded down on each axis, which loses less than 2 in all.
spec fn heads(sample: Sample, diagonal: Diagonal) -> Bool {
  (across, down) = sample.heading
  follows(across, down, diagonal) and across.abs() + down.abs() >= heading_length - 1
}

proof fn no_length_goes_nowhere(stroke: Stroke, at: Int) {
  require 0 <= at < stroke.points.size

  claim if length_to(stroke, at) == 0 { stroke.points[at] == stroke.points[0] }

  if at > 0 { no_length_goes_nowhere(stroke, at - 1) }
}

proof fn piece_follows_diagonal(
  sample: Sample,
  from: Point,
  to: Point,
  gone: Int,
  diagonal: Diagonal,
) {
  require is_between(sample, from, to, gone), follows(to.x - from.x, to.y - from.y, diagonal)

  claim heads(sample, diagonal)

  (across, down, length) = ((to.x - from.x).abs(), (to.y - from.y).abs(), from.distance_to(to))

  // Rounding loses less than 1 on each axis.
  prove across * heading_length < (sample.heading.0.abs() + 1) * length
    and down * heading_length < (sample.heading.1.abs() + 1) * length
}

proof fn sample_follows_diagonal(
  sample: Sample,
  stroke: Stroke,
  distance: Int,
  diagonal: Diagonal,
) {
  require is_sample(sample, stroke, distance), runs(stroke, diagonal)

  claim heads(sample, diagonal)

  no_length_goes_nowhere(stroke, stroke.points.size - 1)
  prove every i in 1..stroke.points.size {
    if is_on_piece(sample, stroke, distance, i) { heads(sample, diagonal) }
  } by {
    piece_follows_diagonal(
      sample,
      stroke.points[i - 1],
      stroke.points[i],
      distance - length_to(stroke, i - 1),
      diagonal,
    )
  }
}

proof fn samples_follow_diagonal(stroke: Stroke, diagonal: Diagonal) {
  require runs(stroke, diagonal)

  claim every sample in samples(stroke) { heads(sample, diagonal) }

  prove every i, sample in samples(stroke) { heads(sample, diagonal) } by {
    sample_follows_diagonal(
      sample,
      stroke,
      stroke.length() * (2 * i + 1) / (2 * sample_count),
      diagonal,
    )
  }
}

// Opposed headings are further apart than any tolerance.
proof fn opposed_strokes_differ(taught: Stroke, drawn: Stroke, diagonal: Diagonal) {
  require runs(taught, diagonal), runs(drawn.reversed(), diagonal)

  claim shape_gap(samples(taught), samples(drawn)) >= heading_length - 1

  prove runs(drawn, opposite(diagonal))

  samples_follow_diagonal(taught, diagonal)
  samples_follow_diagonal(drawn, opposite(diagonal))
  prove every i in 0..sample_count {
    heading_gap(samples(taught)[i], samples(drawn)[i]) >= heading_length - 1
  }

  prove range_list(0, sample_count).sum(i => heading_gap(samples(taught)[i], samples(drawn)[i]))
    >= sample_count * (heading_length - 1)
}

proof fn strokes_of_one_diagonal_agree(one: Stroke, other: Stroke, diagonal: Diagonal) {
  require runs(one, diagonal), runs(other, diagonal)

  claim agreement(one, other) >= 0
}

proof fn length_only_grows(stroke: Stroke, earlier: Int, later: Int) {
  require 0 <= earlier <= later < stroke.points.size

  claim length_to(stroke, earlier) <= length_to(stroke, later)

  if earlier < later { length_only_grows(stroke, earlier, later - 1) }
}

proof fn moving_keeps_length(taught: Stroke, drawn: Stroke, right: Int, down: Int, at: Int) {
  require is_moved_copy(taught, drawn, right, down), 0 <= at < taught.points.size

  claim length_to(taught, at) == length_to(drawn, at)

  if at > 0 { moving_keeps_length(taught, drawn, right, down, at - 1) }
}

spec fn is_moved_sample(one: Sample, other: Sample, right: Int, down: Int) -> Bool {
  other.heading == one.heading
    and other.point.x == one.point.x + right
    and other.point.y == one.point.y + down
}

// Both pens are on the same piece when they've gone equally far.
proof fn sample_moves_with_it(
  one: Sample,
  taught: Stroke,
  other: Sample,
  drawn: Stroke,
  right: Int,
  down: Int,
  distance: Int,
) {
  require is_moved_copy(taught, drawn, right, down)
  require is_sample(one, taught, distance), is_sample(other, drawn, distance)

  claim is_moved_sample(one, other, right, down)

  moving_keeps_length(taught, drawn, right, down, taught.points.size - 1)
  prove every i in 1..taught.points.size {
    every j in 1..taught.points.size {
      if is_on_piece(one, taught, distance, i) and is_on_piece(other, drawn, distance, j) {
        is_moved_sample(one, other, right, down)
      }
    }
  } by {
    moving_keeps_length(taught, drawn, right, down, j - 1)
    moving_keeps_length(taught, drawn, right, down, j)
    if i < j { length_only_grows(taught, i, j - 1) }
    if j < i { length_only_grows(taught, j, i - 1) }
    prove i == j
  }
}

proof fn samples_move_with_it(taught: Stroke, drawn: Stroke, right: Int, down: Int) {
  require is_moved_copy(taught, drawn, right, down)

  claim every i in 0..sample_count {
    is_moved_sample(samples(taught)[i], samples(drawn)[i], right, down)
  }

  moving_keeps_length(taught, drawn, right, down, taught.points.size - 1)
  prove every i in 0..sample_count {
    is_moved_sample(samples(taught)[i], samples(drawn)[i], right, down)
  } by {
    sample_moves_with_it(
      samples(taught)[i],
      taught,
      samples(drawn)[i],
      drawn,
      right,
      down,
      taught.length() * (2 * i + 1) / (2 * sample_count),
    )
  }
}

proof fn moved_samples_are_near(taught: List<Sample>, drawn: List<Sample>, right: Int, down: Int) {
  require taught.size == drawn.size == sample_count
  require every i in 0..sample_count { is_moved_sample(taught[i], drawn[i], right, down) }

  claim shape_gap(taught, drawn) == 0
  claim place_gap(taught, drawn) * place_gap(taught, drawn) <= right * right + down * down

  sum_bounds(range_list(0, sample_count), i => heading_gap(taught[i], drawn[i]), 0, 0)
  sum_bounds(
    range_list(0, sample_count),
    i => squared_gap(taught[i], drawn[i]),
    0,
    right * right + down * down,
  )
}

proof fn samples_stay_inside(stroke: Stroke, bounds: Bounds) {
  require every point in stroke.points { bounds.has(point) }

  claim every sample in samples(stroke) { bounds.has(sample.point) }
}

proof fn separate_samples_are_far(
  taught: List<Sample>,
  hers: Bounds,
  drawn: List<Sample>,
  his: Bounds,
) {
  require taught.size == drawn.size == sample_count
  require every sample in taught { hers.has(sample.point) }
  require every sample in drawn { his.has(sample.point) }

  claim place_gap(taught, drawn) >= hers.gap_to(his)

  gap = max(hers.gap_to(his), 0)

  sum_bounds(
    range_list(0, sample_count),
    i => squared_gap(taught[i], drawn[i]),
    gap * gap,
    2 * side * side,
  )
}
