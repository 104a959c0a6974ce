// The buttons under a list that the server sends a page at a time.

// `after` is the open page's cursor, and `next` is the following page's, if there is one. The
// pressed button may go, so the focus moves to the list's heading.
pub view PageButtons(
  edit after: Text,
  next: Text?,
  heading_id: Str,
  first_label: Str,
  next_label: Str,
) {
  fn turn_to(cursor: Str) {
    @after = cursor
    Window.focus(heading_id)
  }

  <div class="row">
    if @after != "" { <button on.click={turn_to("")}>{first_label}</button> }
    if next is some(cursor) {
      <button class="end" on.click={turn_to(cursor)}>{next_label}</button>
    }
  </div>
}
