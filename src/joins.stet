// Whether two strokes cross, touch or stay apart, and which of those joins practice asks for.
import ./geometry { Stroke, step }
import ./library { Family }
import ./overlap { overlap }

// Two overlaps may differ by this much without a remark, which leaves room for a shaky hand.
const slack = 5 * step / 2

type Kind = cross | touch | apart

fn kind_of(overlap: Int) -> Kind {
  if overlap > step { :cross } else if overlap < -step { :apart } else { :touch }
}

// Two of the teacher's strokes, by their positions.
pub data Pair { later: Size, earlier: Size }

// Returns each two of this many strokes, sorted by the later and then by the earlier.
pub fn pairs(count: Size) -> List<Pair> {
  var all = List<Pair>()
  for later in 0..count {
    for earlier in 0..later { all.push(Pair { later, earlier }) }
  }

  all
}

// Two strokes that cross, or else have to touch.
pub data Join { pair: Pair, is_crossing: Bool }

pub fn Join.text(self) -> Text {
  verb = if @is_crossing { "crosses" } else { "touches" }
  "Stroke {@pair.later + 1} {verb} stroke {@pair.earlier + 1}."
}

// Returns the teacher's list. Neighboring components often brush by accident, so only siblings have
// to touch.
pub fn listed(strokes: [Stroke], families: [Family]) -> List<Join> {
  require families.size == strokes.size

  pairs(strokes.size).filter_map(pair => {
    are_siblings = families[pair.later] == families[pair.earlier]
    match kind_of(overlap(strokes[pair.later], strokes[pair.earlier])) {
      :cross => some(Join { pair, is_crossing: true })
      :touch if are_siblings => some(Join { pair, is_crossing: false })
      :touch | :apart => none
    }
  })
}

pub table Fault    | words: Str {
  should_cross     | "should cross"
  should_not_cross | "shouldn't cross"
  should_touch     | "should touch"
  should_not_touch | "shouldn't touch"
}

// Compares the overlap of two of her strokes with that of the two of his that stand for them.
pub fn fault(hers: Int, his: Int, are_siblings: Bool) -> Fault? {
  if kind_of(hers) == kind_of(his) or (hers - his).abs() <= slack { return none }
  fault_between(kind_of(hers), kind_of(his), are_siblings)
}

table fault_between(hers: Kind, his: Kind, are_siblings: Bool) -> Fault? {
  :cross | _      | _     => :should_cross
  _      | :cross | _     => :should_not_cross
  :touch | _      | true  => :should_touch
  :apart | _      | true  => :should_not_touch
  _      | _      | false => none
}
