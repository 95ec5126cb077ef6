import ../geometry { Point, Stroke }
import ../sketches { compared, cornered_sky, post, rotated, sketch, sketch_one }
import ./pupil { first_sentence, said, told }

const needs_hook = "Stroke 1 needs a corner or a hook."
const extra_hook = "Stroke 1 has a corner too many."
const wrong_hook = "Stroke 1 turns the wrong way."

test "a hook matters" {
  hooked = sketch_one("12,3 12,21 10,19")
  expect said([hooked], [post()])
    == ["Stroke 1 needs a corner or a hook. It goes down, then up-left."]
  expect said([post()], [hooked]) == ["Stroke 1 has a corner too many. It goes down."]
}

test "a blunt hook may be left out" { expect said(sketch("12,3 12,21 9,22"), [post()]).is_empty() }

test "a hook may be left out if no one corner of it turns by a right angle, as in 心" {
  expect told("8,7 9,19~ 18,20 18,16", "8,7 9,19~ 18,20") == []
  expect told("12,3 12,20 11,21 8,21", "12,3 12,21") == []
  expect told("12,3 12,21 8,21", "12,3 12,21") == [needs_hook]
}

test "a hook that's too small for the pen doesn't" {
  expect said([Stroke { points: post().points + [Point { x: 1160, y: 2060 }] }], [post()])
    .is_empty()
}

test "a corner that's too small for the pen may turn either way" {
  (left, right) = (Point { x: 1160, y: 2060 }, Point { x: 1240, y: 2060 })
  expect said(
    [Stroke { points: post().points + [left] }],
    [Stroke { points: post().points + [right] }],
  ).is_empty()
}

test "a hook that points the other way isn't accepted" {
  expect said(sketch("12,3 12,21 9,18"), sketch("12,3 12,21 15,18"))
    == ["Stroke 1 turns the wrong way. It goes down, then up-left."]
}

test "a hook may be a right angle from hers at a stroke's end, but not at its start" {
  expect told("3,20 20,20 18,18", "3,20 20,20 22,18") == []
  expect told("18,18 20,20 3,20", "22,18 20,20 3,20") == [wrong_hook]
}

test "a hook is accepted only on its own side and at its own end, whichever way the stroke runs" {
  (quarters, side, is_backward) = (each(0..4), each(-1, 1), each(false, true))
  lead: List<(Int, Int)> = each([(12, 3)], [(3, 3), (12, 3)], [(21, 3), (12, 3)])
  for (out, back) in [(1, 1), (1, 2), (2, 2), (2, 1), (2, 0), (3, -1)] {
    hers = rotated(lead + [(12, 21), (12 + side * out, 21 - back)], quarters)
    attempts = [
      (lead + [(12, 21), (12 + side * (out + 1), 21 - back)], true),
      (lead + [(12, 21), (12 - side * out, 21 - back)], false),
      ([(lead[0].0 + side * out, 3 + back)] + lead + [(12, 21)], false),
    ]

    for (corners, is_right) in attempts.first_items(if lead.size == 1 { 3 } else { 2 }) {
      his = rotated(if is_backward { corners.reversed() } else { corners }, quarters)
      expect said([hers], [his]).all(text => text.contains("is backward")) == is_right
    }
  }
}

test "a hook at the other end turns the wrong way, though the stroke bends between" {
  expect told("12,3 12,21 11,20", each("13,4 12,3 12,21", "13,4 12,3 12,11 11,12 11,21"))
    == [wrong_hook]
}

// A bend in another part of a stroke never hides a wrong hook.

test "the hook of 儿 is asked for though he rounds its corner" {
  hers = "14,3 14,21 22,21 22,17"
  expect told(hers, "14,3 14,20 15,21 22,21") == [needs_hook]
  expect told(hers, "14,3 14,19 16,21 22,21 22,24") == [wrong_hook]
  expect told(hers, "14,3 14,20 15,21 22,21 22,17") == []
}

test "a hook is asked for though her own stroke bends elsewhere" {
  hers = "14,3 14,19 16,21 22,21 22,17"
  expect told(hers, "14,3 14,19 16,21 22,21") == [needs_hook]
  expect told(hers, "14,3 14,21 22,21 22,17") == []
  expect told("11,9 13,11 13,22 9,20", "11,9 13,11 13,22") == [needs_hook]
}

test "the bend in 天's third stroke doesn't excuse a hook on it" {
  var attempt = cornered_sky()
  attempt[2] = sketch_one("12,6 12,12 2,22 2,19")
  expect said(cornered_sky(), attempt)
    == ["Stroke 3 has a corner too many. It goes down, then down-left."]
}

test "a hook on a curve is asked for though the stroke bends before it" {
  (hooked, plain) = ("4,2 5,4 17,4 6,17~ 20,20 19,17", "4,2 5,4 17,4 6,17~ 20,20")
  expect told(hooked, plain) == [needs_hook] and told(plain, hooked) == [extra_hook]
}

test "a hook that turns sharply and then bluntly is asked for though the stroke bends before it" {
  (hooked, plain) = ("11,3 13,5 13,22 11,22 10,21", "11,3 13,5 13,22")
  expect told(hooked, plain) == [needs_hook] and told(plain, hooked) == [extra_hook]
}

test "a bend halfway along a stroke isn't its hook" {
  expect told("12,3 12,21 9,21", "14,3 15,13 8,21") == [needs_hook]
}

test "a hook that runs the same way as an earlier part of the stroke is still told from it" {
  (hooked, plain) = ("3,3 5,5 18,5 18,18 22,18", "3,3 5,5 18,5 18,18")
  expect told(hooked, plain) == [needs_hook] and told(plain, hooked) == [extra_hook]
}

// Each of these runs right into 20,20. In a group, the others are the first with a bend in it.
const rounded_corners = ["10,3 10,20", "10,3 10,19 11,20", "10,3 10,16 14,20"]
const bent_corners = ["10,3 10,20", "8,1 10,3 10,20", "12,1 10,3 10,19 13,19 14,20"]
const bent_lines = ["3,20", "1,18 3,20", "1,22 3,20", "3,19 14,19 15,20", "5,23 8,20"]

test "a hook may be rounded with a diagonal key, by him or by her" {
  (tip, lead, other_lead) = (each("20,16", "18,17"), each(rounded_corners), each(rounded_corners))
  square = sketch("{lead} 20,20 {tip}")
  rounded = sketch("{other_lead} 19,20 20,19 {tip}")
  expect said(square, rounded) == [] and said(rounded, square) == []
}

// How far a hook goes on, and down, from there. The first is no hook.
const endings = [(0, 0), (0, -3), (-2, -2), (2, -2), (0, 3), (-1, 2), (2, 2)]

// What a pupil is told about his hook if the strokes have no other bend.
fn due_for_hook(hers: (Int, Int), his: (Int, Int)) -> List<Text> {
  if his == (0, 0) {
    return if hers != (0, 0) and hers.0 <= 0 { [needs_hook] } else { [] }
  }

  if hers == (0, 0) {
    return if his.0 <= 0 { [extra_hook] } else { [] }
  }

  if hers.1 * his.1 < 0 or hers.0 * his.0 + hers.1 * his.1 < 0 { [wrong_hook] } else { [] }
}

fn with_hook(lead: Str, hook: (Int, Int), is_at_start: Bool) -> Stroke {
  stroke = sketch("{lead} 20,20 {20 + hook.0},{20 + hook.1}")[0]
  if is_at_start { stroke.reversed() } else { stroke }
}

fn is_about_corners(text: Str) -> Bool { text.contains("corner") or text.contains("wrong way") }

test "he's told the same about a hook, wherever else either stroke bends" {
  (group, is_at_start, is_backward) = (each(0..3), each(false, true), each(false, true))
  leads = [rounded_corners[..], bent_corners[..], bent_lines[..]][group]
  for her_hook in endings {
    for his_hook in endings {
      due = due_for_hook(her_hook, his_hook)

      // A bend that doesn't round a corner can be a mistake of its own.
      if due.is_empty() and group != 0 { continue }

      // Two hooks at the start have to be within about 60 degrees, and not a right angle.
      are_both_hooked = her_hook != (0, 0) and his_hook != (0, 0)
      if due.is_empty() and is_at_start and are_both_hooked and her_hook != his_hook { continue }
      for hers in leads.map(lead => with_hook(lead, her_hook, is_at_start)) {
        for his in leads.map(lead => with_hook(lead, his_hook, is_at_start != is_backward)) {
          if compared(hers, his).shape is :different { continue }
          expect said([hers], [his]).map(first_sentence).filter(is_about_corners) == due
        }
      }
    }
  }
}
