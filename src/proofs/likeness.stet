// The steps behind the lemmas in likeness.
part of likeness

spec fn opposite(way: Way) -> Way {
  Way { is_rightward: not way.is_rightward, is_downward: not way.is_downward }
}

// A heading is rounded down on each axis, which loses less than 2 in all.
spec fn heads(sample: Sample, way: Way) -> Bool {
  (across, down) = sample.heading
  follows(across, down, way) and across.abs() + down.abs() >= heading_length - 1
}

proof fn no_length_goes_nowhere(stroke: Stroke, at: Int) {
  require 0 <= at < stroke.points.size

  claim if length_to(stroke, at) == 0 { stroke.points[at] == stroke.points[0] }

  if at > 0 { no_length_goes_nowhere(stroke, at - 1) }
}

proof fn piece_heads_its_way(sample: Sample, from: Point, to: Point, gone: Int, way: Way) {
  require is_between(sample, from, to, gone), follows(to.x - from.x, to.y - from.y, way)

  claim heads(sample, way)

  (across, down, length) = ((to.x - from.x).abs(), (to.y - from.y).abs(), from.distance_to(to))
  prove length <= across + down
  prove (across * heading_length) < (sample.heading.0.abs() + 1) * length
  prove (down * heading_length) < (sample.heading.1.abs() + 1) * length
  prove heading_length * length < (sample.heading.0.abs() + sample.heading.1.abs() + 2) * length
}

proof fn sample_heads_its_way(sample: Sample, stroke: Stroke, distance: Int, way: Way) {
  require is_sample(sample, stroke, distance), runs(stroke, way)

  claim heads(sample, way)

  no_length_goes_nowhere(stroke, stroke.points.size - 1)
  prove every i in 1..stroke.points.size {
    if is_between(
      sample,
      stroke.points[i - 1],
      stroke.points[i],
      distance - length_to(stroke, i - 1),
    ) {
      heads(sample, way)
    }
  } by {
    piece_heads_its_way(
      sample,
      stroke.points[i - 1],
      stroke.points[i],
      distance - length_to(stroke, i - 1),
      way,
    )
  }
}

proof fn samples_head_its_way(stroke: Stroke, way: Way) {
  require runs(stroke, way)

  claim every sample in samples(stroke) { heads(sample, way) }

  prove every i, sample in samples(stroke) { heads(sample, way) } by {
    sample_heads_its_way(sample, stroke, stroke.length() * (2 * i + 1) / (2 * sample_count), way)
  }
}

// Opposed headings are further apart than any tolerance.
proof fn opposed_strokes_differ(taught: Stroke, drawn: Stroke, way: Way) {
  require runs(taught, way), runs(drawn.reversed(), way)

  claim shape_gap(samples(taught), samples(drawn)) >= heading_length - 1

  prove runs(drawn, opposite(way))

  samples_head_its_way(taught, way)
  samples_head_its_way(drawn, opposite(way))
  prove every i in 0..sample_count {
    heading_gap(samples(taught)[i], samples(drawn)[i]) >= heading_length - 1
  }

  prove range_list(0, sample_count).sum(i => heading_gap(samples(taught)[i], samples(drawn)[i]))
    >= sample_count * (heading_length - 1)
}
