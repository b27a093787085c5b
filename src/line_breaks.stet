// What a person sees as separate lines. The readers end a line only at LF or CR LF, so any other
// break could hide the text after it.
import unicode

// Splits at each character that Unicode says ends a line. CR LF counts as two.
pub fn split(text: Str) -> List<Str> {
  unicode.split_where(text, c => c is '\n'..='\r' | '\u{85}' | '\u{2028}' | '\u{2029}')
}

// Whether it has a break that the readers wouldn't end a line at.
pub fn has_unusual(text: Str) -> Bool { text.lines().any(line => split(line).size > 1) }
