import ./sketches { area, bar, post, sketch, sketch_one, through }

fn using(ids: [Id]) -> Drawing {
  parts = ids.map(component => Part.component(Placement { component, area: area(2, 2, 12, 22) }))
  Drawing { name: "user", parts }
}

// Drawing 3 uses 2, which uses 1.
fn nested(strokes: [Stroke]) -> Library {
  var library = Library.empty()
  _ = library.add(Drawing { name: "十", parts: strokes.map(stroke => Part.stroke(stroke)) })
  _ = library.add(using([1]))
  _ = library.add(using([2]))
  library
}

test "a component's strokes come at its place in the order" {
  var library = nested([post()])
  library.put(2, Drawing {
    name: "",
    parts: [:stroke(bar()), using([1]).parts[0], :stroke(post())],
  })

  expect library.strokes(2) == [bar(), sketch_one("7,3 7,21"), post()]
}

test "a correction reaches characters that use the component through another" {
  var library = nested([post().reversed()])
  expect library.strokes(3) == sketch("7,21 7,3")
  library.put(1, Drawing { name: "十", parts: [:stroke(post())] })
  expect library.strokes(each(2, 3)) == sketch("7,3 7,21")
}

test "strokes are siblings only if they're directly in the same copy, however deeply nested" {
  var library = nested([bar(), post()])
  (own, copy_of_1, copy_of_2) = (Part.stroke(bar()), using([1]).parts[0], using([2]).parts[0])
  library.put(2, Drawing { name: "", parts: [copy_of_1, own, copy_of_1, own] })
  expect library.families(2) == [0, 0, 2, 3, 3, 2]
  library.put(3, Drawing { name: "", parts: [own, copy_of_2, copy_of_2, own] })
  expect library.families(3) == [0, 1, 1, 3, 4, 4, 3, 7, 7, 9, 10, 10, 9, 0]
}

test "an empty component doesn't part the strokes around it" {
  var library = nested([])
  library.put(3, Drawing {
    name: "",
    parts: [:stroke(bar()), using([2]).parts[0], :stroke(post())],
  })

  expect library.families(3) == [0, 0]
}

test "a drawing can't contain itself, however indirectly" {
  var library = nested([bar()])
  expect library.put(1, using([each(1..=3)])) fails :contains_itself
}

test "a component has to exist, and stays while it's used" {
  var library = nested([bar()])
  expect library.add(using([9])) fails :unknown_component
  expect library.remove(2) fails :still_used
  library.remove(3)
  library.remove(2)
  expect library.drawings.keys() == [1]
}

test "a new drawing gets a free id, whichever are taken" {
  var library = Library.of(Map.of([3, Int.max_value()], id => (id, using([]))))
  expect library.add(using([])) == 4
}

type FewIds = Int where 0 <= it < 5

fn reaches(library: Library, from: Id, to: Id) -> Bool {
  from == to or library.drawings[from].any_component(id => reaches(library, id, to))
}

test "a change is refused only for a missing component or a cycle" (
  changes: List<(FewIds, FewIds?, FewIds?)>,
) {
  var library = Library.empty()
  for (id, first, second) in changes {
    components: List<Id> = [first, second].filter_map(component => component)
    if components.any(component => component != id and not library.drawings.has(component)) {
      expect library.put(id, using(components)) fails :unknown_component
    } else if components.any(component => reaches(library, component, id)) {
      expect library.put(id, using(components)) fails :contains_itself
    } else {
      library.put(id, using(components))
      expect library.usable_in(id)
        == library.drawings.keys().filter(other => not reaches(library, other, id))
    }
  }
}
