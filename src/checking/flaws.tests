import ../geometry { Stroke }
import ../sketches { post, rotated, sketch, sketch_one, through }
import ./differences { differences }
import ./figure { as_drawn }
import ./pupil { said, told }

// A lone stroke that's too short is also a character that's too small. This leaves its size alone.
fn said_as_drawn(model: [Stroke], attempt: [Stroke]) -> List<Text> {
  differences(as_drawn(model), model.map(_ => 0), as_drawn(attempt)).map(remark => remark.text())
}

// Length.

test "士 isn't accepted for 土" {
  earth = [sketch_one("6,10 18,10"), post(), sketch_one("3,21 21,21")]
  scholar = [sketch_one("3,10 21,10"), post(), sketch_one("6,21 18,21")]
  expect said(earth, scholar) == ["Stroke 1 is too long.", "Stroke 3 is too short."]
}

test "its length may be off by three steps or a third, and no more" {
  (length, longest) = each((4, 7), (15, 20))
  (short, long, too_long) = (
    through([(0, 5), (length, 5)]),
    through([(0, 5), (longest, 5)]),
    through([(0, 5), (longest + 1, 5)]),
  )
  expect said([short], [long]).is_empty() and said([long], [short]).is_empty()
  expect said([short], [too_long]) == ["Stroke 1 is too long."]
  expect said_as_drawn([too_long], [short]) == ["Stroke 1 is too short."]
}

// Place.

test "a misplaced stroke is told which way it's off" {
  (high, low) = (sketch_one("2,2 8,2"), sketch_one("12,9 18,9"))
  expect said([high], [low]) == ["Stroke 1 is too low and too far right."]
  expect said([low], [high]) == ["Stroke 1 is too high and too far left."]
}

test "a stroke may be three steps out of place, and no more" {
  dot = sketch_one("10,10 12,12")
  expect said([dot], sketch("13,7 15,9")).is_empty()
  expect said([dot], sketch("14,7 16,9")) == ["Stroke 1 is too far right."]
  expect said([dot], sketch("13,6 15,8")) == ["Stroke 1 is too high."]
}

test "a stroke may be three steps out of place though hers touches the edge" {
  expect said_as_drawn(sketch("0,5 20,5"), sketch("1,5 13,5")) == ["Stroke 1 is too short."]
}

test "the edges of the square make no difference to what he's told" {
  quarters = each(0..4)
  for length in 1..=20 {
    for start in 0..=8 {
      told = [0, 1].map(
        inset => said_as_drawn(
          [rotated([(inset, 12), (inset + length, 12)], quarters)],
          [rotated([(inset + start, 12), (inset + start + 12, 12)], quarters)],
        )
      )

      expect told[0] == told[1]
    }
  }
}
