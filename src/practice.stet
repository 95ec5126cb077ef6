// A pupil's attempt at one character. It never changes the library.
import ./checking/feedback
import ./checking/remark { Remark }
import ./geometry { Stroke }
import ./library { Id, Library }
import ./pen { Pen }

pub type Practice {
  pub readonly id: Id,
  pub pen: Pen = Pen.new(),
  // Whether the teacher's strokes show under his while he draws.
  pub is_tracing: Bool = false,
  pub readonly attempt: List<Stroke> = [],
  // This is none until the attempt is checked, and again once it changes.
  pub readonly remarks: List<Remark>? = none,
}
  // Remarks never outlast the attempt or the character that they're about.
  claim every method except [check] {
    @remarks is none or (@remarks == old @remarks and @attempt == old @attempt and @id == old @id)
  }

pub fn Practice.new(id: Id) -> Practice { Practice { id } }

pub fn Practice.lift_pen(edit self) {
  @attempt.push(@pen.lift() else return)
  @remarks = none
}

pub fn Practice.undo(edit self) {
  _ = @attempt.pop()
  @remarks = none
}

pub fn Practice.check(edit self, library: Library) {
  claim @id == old @id and @attempt == old @attempt
  claim @remarks == feedback.remarks(library.strokes(@id), library.families(@id), @attempt)

  @remarks = feedback.remarks(library.strokes(@id), library.families(@id), @attempt)
}

pub fn Practice.restart(edit self) { self = Practice { id: @id, is_tracing: @is_tracing } }

// Starts on the lesson's next character, or on its first if there's no next.
pub fn Practice.go_on(edit self, lesson: [Id]) {
  require not lesson.is_empty()

  @id = if lesson.find(@id) is some(at) { lesson[(at + 1) % lesson.size] } else { lesson[0] }
  @restart()
}
