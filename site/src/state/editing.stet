// The changes that a person can make. Each is tried on a copy, so one that's refused leaves nothing
// behind but its reason.
import widgets/toasts
import ../rules/linking { Gesture }
import ../rules/refusals
import ../rules/season { Refusal }
import ../rules/words
import ./book

fn refuse(refusal: Refusal) {
  toasts.show("Refused. {refusals.explain(book.current, refusal)}", kind: :error)
}

pub fn link(gesture: Gesture) {
  linked = linking.apply(book.current, gesture) catch refusal { return refuse(refusal) }
  book.commit(linked.season, words.batch(linked.season.records, linked.links))
}

pub fn undo() {
  if book.step_back() is some(change) { toasts.show("Undone: {change}", duration: 3s) }
}

pub fn redo() {
  if book.step_forward() is some(change) { toasts.show("Redone: {change}", duration: 3s) }
}
