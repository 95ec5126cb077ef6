// Whether two strokes cross, touch or stay apart, and which of those joins practice asks for.
import ../geometry { Stroke, step }
import ../library { Family }
import ./figure { Figure, as_drawn }
import ./overlap { overlap }

// Two overlaps may differ by this much without a remark, which leaves room for a shaky hand.
const slack = 5 * step / 2

type Kind = cross | touch | apart

fn kind_of(overlap: Int) -> Kind {
  if overlap > step { :cross } else if overlap < -step { :apart } else { :touch }
}

// Two of the teacher's strokes, by their positions.
pub data Pair { later: Size, earlier: Size }

pub spec fn Pair.precedes(self, other: Pair) -> Bool {
  @later < other.later or (@later == other.later and @earlier < other.earlier)
}

// Returns each two of this many strokes.
pub fn pairs(count: Size) -> List<Pair> {
  claim every pair: Pair { result.has(pair) == (pair.earlier < pair.later < count) }
  claim every b in 0..result.size {
    every a in 0..b { result[a].precedes(result[b]) }
  }

  var all = List<Pair>()
  for later in 0..count {
    for earlier in 0..later {
      invariant every pair: Pair {
        all.has(pair) == (pair.earlier < pair.later and pair.precedes(Pair { later, earlier }))
      }

      all.push(Pair { later, earlier })
    }
  }

  all
}

// Two strokes that cross, or else have to touch.
pub data Join { pair: Pair, is_crossing: Bool }

pub fn Join.text(self) -> Text {
  verb = if @is_crossing { "crosses" } else { "touches" }
  "Stroke {@pair.later + 1} {verb} stroke {@pair.earlier + 1}."
}

// Returns the teacher's list. Neighboring components often brush by accident, so only siblings have
// to touch.
pub fn listed(strokes: [Stroke], families: [Family]) -> List<Join> {
  require families.size == strokes.size

  // It has each two strokes that cross and each two siblings that touch, once and in order.
  claim every join: Join {
    result.has(join) == belongs_in_list(join, as_drawn(strokes), families)
  }

  claim every b in 0..result.size {
    every a in 0..b { result[a].pair.precedes(result[b].pair) }
  }

  figures = as_drawn(strokes)
  pairs(figures.size).filter_map(pair => {
    are_siblings = families[pair.later] == families[pair.earlier]
    match kind_of(overlap(figures[pair.later], figures[pair.earlier])) {
      :cross => some(Join { pair, is_crossing: true })
      :touch if are_siblings => some(Join { pair, is_crossing: false })
      :touch | :apart => none
    }
  })
}

spec fn belongs_in_list(join: Join, figures: [Figure], families: [Family]) -> Bool {
  (later, earlier) = (join.pair.later, join.pair.earlier)
  earlier < later < figures.size
    and if join.is_crossing {
      overlap(figures[later], figures[earlier]) > 100
    } else {
      -100 <= overlap(figures[later], figures[earlier]) <= 100
        and families[later] == families[earlier]
    }
}

pub table Fault    | words: Str {
  should_cross     | "should cross"
  should_not_cross | "shouldn't cross"
  should_touch     | "should touch"
  should_not_touch | "shouldn't touch"
}

// Compares the overlap of two of her strokes with that of the two of his that stand for them.
pub fn fault(hers: Int, his: Int, are_siblings: Bool) -> Fault? {
  claim every fault: Fault { (result == fault) == is_due(fault, hers, his, are_siblings) }

  // A hand that's within two and a half steps of hers is never faulted, and strokes that clearly
  // cross never pass for ones that don't reach past each other, or the other way round.
  claim if (hers - his).abs() <= 250 { result is none }
  claim if max(hers, his) > 250 and min(hers, his) <= 0 { result is not none }

  if kind_of(hers) == kind_of(his) or (hers - his).abs() <= slack { return none }
  fault_between(kind_of(hers), kind_of(his), are_siblings)
}

// Whether a pupil should be told this, given the two overlaps in hundredths of a step.
pub spec fn is_due(fault: Fault, hers: Int, his: Int, are_siblings: Bool) -> Bool {
  (hers - his).abs() > 250 and match fault {
    :should_cross => hers > 100 and his <= 100
    :should_not_cross => hers <= 100 and his > 100
    :should_touch => are_siblings and -100 <= hers <= 100 and his < -100
    :should_not_touch => are_siblings and hers < -100 and -100 <= his <= 100
  }
}

table fault_between(hers: Kind, his: Kind, are_siblings: Bool) -> Fault? {
  :cross | _      | _     => :should_cross
  _      | :cross | _     => :should_not_cross
  :touch | _      | true  => :should_touch
  :apart | _      | true  => :should_not_touch
  _      | _      | false => none
}
