// Looks for words in what the program printed, however they're spaced or wrapped.

pub fn unwrapped(text: Str) -> Text { text.words().list().join(" ") }

// True if a line of the report begins with these words.
pub fn has_row(report: Str, start: Str) -> Bool {
  report.lines().any(line => "{unwrapped(line)} ".starts_with("{start} "))
}

// The rest of the note that has these words, or nothing if there isn't one.
pub fn note_starting(start: Str, printed: Str) -> Text {
  (_, some(rest)) = unwrapped(printed).cut_text(start) else return ""
  "{start}{rest.cut_text(" Note: ").0}"
}
