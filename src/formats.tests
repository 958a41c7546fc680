// What's said of a model, in any format.
pub fn complaint(text: Str) -> Text {
  _ = parse(text) catch bad { return "{bad.line}: {bad.message}" }
  "accepted"
}
