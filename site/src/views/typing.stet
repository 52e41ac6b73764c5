// What a press on a handle or a slider does to a number that's being typed.
import browser

// A press comes before the focus moves, so a number that's being typed hasn't been entered yet. Its
// field has to say so before another selection removes it, and before the drag that it would end.
// No input comes during this wait.
pub fn finish_typing() {
  field = document.query_selector("input[inputmode]:focus") else return
  field.blur()
  await next_draw()
}
