// Replaces the text of a pattern for the editor's tools, in steps that the designer can undo.
import extra/undo

// `shown` is the text in the field, and `on.write` puts another there.
pub helper rewriting(shown: Text, on.write: Text) {
  var written = ""  // What the latest rewrite or Undo left there.
  var earlier = undo.History<Text>.new(max_steps: Size.max_items())
  pub var status: Text = ""

  pub live can_undo: Bool = @earlier.can_undo()
  live has_typed_since = shown != @written

  pub fn replace_with(text: Text, news: Text = "The pattern has been redrawn.") {
    @earlier.record(shown)
    @written = text
    on.write(@written)
    @status = news
  }

  pub fn go_back() {
    if not @earlier.undo(edit @written) { return }
    on.write(@written)
    @status = "That has been undone."
  }

  // Undo would throw that typing away too.
  task forget_after_typing {
    run while @has_typed_since

    @earlier.clear()
    @status = ""
  }
}
