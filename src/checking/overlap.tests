import random
import ../sketches { area, sketch }

fn overlap_between(one: Stroke, other: Stroke) -> Int { overlap(Figure(one), Figure(other)) }

fn overlap_of(paths: Str) -> Int {
  [one, other] = sketch(paths) else panic("it takes two strokes")
  overlap_between(one, other)
}

test "at a shared point, it's the distance to the nearest end of either" {
  expect overlap_of("4,8 20,8 / 12,8 12,20") == 0
  expect overlap_of("4,8 20,8 / 12,5 12,20") == 300
  expect overlap_of("4,8 14,8 / 12,2 12,20") == 200
  expect overlap_of("4,8 20,8 / 11,7 20,16") == 141
}

test "a corner counts like an end, from 45 degrees on" {
  expect overlap_of("4,12 20,12 / 6,4 12,12 18,4") == 0
  expect overlap_of("2,12 22,12 / 12,2 12,13 19,20") == 100
  expect overlap_of("2,12 22,12 / 12,2 12,13 18,20") == 1000
}

test "the distance is straight, and not along the stroke" {
  expect overlap_of("2,12 14,12 / 12,2 12,22 13,13") == 141
}

test "the largest of several shared points counts" {
  expect overlap_of("2,12 22,12 / 6,11 6,20 16,20 16,7") == 500
}

test "a stretch counts as 0, with the points where they come together and part" {
  expect overlap_of("4,12 16,12 / 8,12 20,12") == 0
  expect overlap_of("0,12 24,12 / 2,9 9,12 15,12 22,15") == 0
  expect overlap_of("12,3 10,13~ 3,21 / 3,21 10,13~ 12,3") == 0
}

test "a crossing counts though they also run along each other" {
  expect overlap_of("2,12 22,12 / 4,12 8,12 8,4 16,4 16,20") == 600
}

test "two pieces that only meet end to end in a line aren't a stretch" {
  expect overlap_of("4,12 12,12 20,10 / 4,14 12,12 20,12") == 800
}

test "strokes that run along each other still do when they're squeezed" {
  strokes = sketch(each("2,2 16,16 / 7,7 21,21", "2,20 14,14 / 6,18 22,10"))
  for width in 4..=24 {
    for height in 4..=24 {
      squeezed = geometry.squeeze(strokes, area(0, 0, width, height))
      expect -1 <= overlap_between(squeezed[0], squeezed[1]) <= 0
    }
  }
}

test "the flattest crossing on the pen's grid is still a crossing" {
  expect overlap_of("0,0 24,23 / 1,1 23,22") == 1520
}

test "with no shared point, it's minus the gap" {
  expect overlap_of("4,8 20,8 / 12,11 12,20") == -300
  expect overlap_of("4,8 10,8 / 13,12 20,12") == -500
  expect overlap_of("4,8 10,8 / 12,8 20,8") == -200
  expect overlap_of("4,8 10,8 / 10,8 20,8") == 0
  expect overlap_of("4,4 20,20 / 12,10 20,2") == -141
}

test "a stroke that was squeezed to a point has an overlap" {
  speck = sketches.through([(12, 12), (12, 12)])
  expect overlap_between(speck, sketches.bar()) == 0 and overlap_between(speck, speck) == 0
  expect overlap_between(speck, sketch("4,8 20,8")[0]) == -400
}

test "it doesn't depend on the strokes' order or direction" (one: Stroke, other: Stroke) {
  expect overlap_between(other, one) == overlap_between(one, other)
  expect overlap_between(one.reversed(), other) == overlap_between(one, other)
}

// A slow model, in floats and in steps. It finds where two lines meet by the sides that their ends
// are on, and a gap by narrowing in on it.
data Spot { x: F64, y: F64 }

fn spot(point: Point) -> Spot { Spot { x: F64(point.x) / 100.0, y: F64(point.y) / 100.0 } }

fn Spot.to(self, other: Spot) -> F64 { ((@x - other.x).powi(2) + (@y - other.y).powi(2)).sqrt() }

fn Spot.toward(self, other: Spot, share: F64) -> Spot {
  Spot { x: @x + (other.x - @x) * share, y: @y + (other.y - @y) * share }
}

fn Spot.side_of(self, from: Spot, to: Spot) -> F64 {
  (to.x - from.x) * (@y - from.y) - (to.y - from.y) * (@x - from.x)
}

fn Spot.to_line(self, from: Spot, to: Spot) -> F64 {
  var low = 0.0, high = 1.0
  for _ in 0..60 {
    third = (high - low) / 3.0
    if @to(from.toward(to, low + third)) < @to(from.toward(to, high - third)) {
      high -= third
    } else {
      low += third
    }
  }

  @to(from.toward(to, low))
}

fn slow_tips(spots: [Spot]) -> List<Spot> {
  var tips: List<Spot> = [spots[0], spots[spots.size - 1]]
  for i in 1..spots.size - 1 {
    (a, b, c) =
      (spots[i - 1].to(spots[i]), spots[i].to(spots[i + 1]), spots[i - 1].to(spots[i + 1]))
    cosine_of_turn = (c * c - a * a - b * b) / (2.0 * a * b)
    if cosine_of_turn <= (0.5).sqrt() + 1e-9 { tips.push(spots[i]) }
  }

  tips
}

// The strokes' points have to be on the pen's grid, where the sides come out exact.
fn slow_overlap(one: Stroke, other: Stroke) -> F64 {
  (ones, others) = (one.points.map(spot), other.points.map(spot))
  var shared = List<Spot>(), stretches = List<(Spot, Spot)>(), gaps = List<F64>()
  for i in 1..ones.size {
    for k in 1..others.size {
      (a, b, c, d) = (ones[i - 1], ones[i], others[k - 1], others[k])
      ends = [
        (a, a.to_line(c, d)),
        (b, b.to_line(c, d)),
        (c, c.to_line(a, b)),
        (d, d.to_line(a, b)),
      ]
      gaps.append(ends.map(end => end.1))
      touching = ends.filter(end => end.1 < 1e-6).map(end => end.0)
      shared.extend(touching)
      for from in touching {
        for to in touching {
          if from != to { stretches.push((from, to)) }
        }
      }

      if a.side_of(c, d) * b.side_of(c, d) < 0.0 and c.side_of(a, b) * d.side_of(a, b) < 0.0 {
        shared.push(a.toward(b, a.side_of(c, d) / (a.side_of(c, d) - b.side_of(c, d))))
      }
    }
  }

  tips = slow_tips(ones) + slow_tips(others)
  depths = shared.map(point => {
    if stretches.any(((from, to)) => point.to_line(from, to) < 1e-6) { return 0.0 }
    tips.map(tip => point.to(tip)).min_by(distance => distance) else panic("a stroke has ends")
  })

  depths.max_by(depth => depth) else -(gaps.min_by(each => each) else panic("a stroke has pieces"))
}

// On a coarse grid, strokes often meet at their points and run along each other.
fn random_stroke(edit rng: random.Rng, pitch: Int) -> Stroke {
  var corners = List<(Int, Int)>()
  count = 2 + rng.below(3)
  while corners.size < count {
    corner: (Int, Int) = (rng.below(24 / pitch + 1) * pitch, rng.below(24 / pitch + 1) * pitch)
    if corners.last() != corner { corners.push(corner) }
  }

  sketches.through(corners)
}

test "it agrees with a slow model, but for rounding" {
  pitch = each(1, 4, 6)
  var rng = random.new(1)
  for _ in 0..2000 {
    (one, other) = (random_stroke(edit rng, pitch), random_stroke(edit rng, pitch))
    expect (F64(overlap_between(one, other)) - slow_overlap(one, other) * 100.0).abs() < 2.0
    expect overlap_between(other.reversed(), one) == overlap_between(one, other)
  }
}
