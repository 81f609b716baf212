import ./checker
import ./parser

// Each syntax error, as "line:column: message".
pub fn errors(text: Str) -> List<Text> {
  _ = parser.parse(text) catch unreadable {
    return unreadable.errors.map(e => "{e.place.line}:{e.place.column}: {e.message}")
  }

  []
}

// Numbers the claims from 1, and returns each finding's line without its place.
pub fn report(sentences: [Str]) -> List<Text> {
  var text = ""
  for index, sentence in sentences { text.add("{index + 1}. {sentence}\n") }
  report_text(text)
}

pub fn report_text(text: Str) -> List<Text> {
  set = parser.parse(text)
  checker.check(set).map(finding => copy (finding.line(set).cut(' ').1 else ""))
}
