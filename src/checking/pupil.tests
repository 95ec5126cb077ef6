// What a pupil is told about an attempt, for the tests in this folder.
import ../geometry { Stroke }
import ../sketches { sketch }
import ./feedback
import ./remark { Mistake, Remark }

// Her strokes are all drawn directly in the character.
pub fn checked(model: [Stroke], attempt: [Stroke]) -> List<Remark> {
  feedback.remarks(model, model.map(_ => 0), attempt)
}

pub fn mistakes(model: [Stroke], attempt: [Stroke]) -> List<Mistake> {
  checked(model, attempt).map(remark => remark.mistake)
}

pub fn said(model: [Stroke], attempt: [Stroke]) -> List<Text> {
  checked(model, attempt).map(remark => remark.text())
}

// Takes two sketches, and returns each remark without the advice that follows it.
pub fn told(hers: Str, his: Str) -> List<Text> {
  said(sketch(hers), sketch(his)).map(first_sentence)
}

pub fn first_sentence(text: Str) -> Text { "{text.cut('.').0}." }
