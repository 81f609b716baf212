import ./parser

// Each syntax error, as "line:column: message".
pub fn errors(text: Str) -> List<Text> {
  _ = parser.parse(text) catch unreadable {
    return unreadable.errors.map(e => "{e.place.line}:{e.place.column}: {e.message}")
  }

  []
}
