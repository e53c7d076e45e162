// Gives a badge or a door one spelling. Text that's pasted from a mail or a web page often differs
// in ways that nobody can see, and a visitor whose badge didn't match would go unchecked.
import unicode

fn is_padding(char: Char) -> Bool { char.is_space() or unicode.category(char) == :control }

// Whatever can be seen is kept, including case, accents and leading zeros.
pub fn as_seen(written: Str) -> Text {
  var visible = ""
  for char in written.chars {
    if unicode.is_default_ignorable(char) { continue }
    visible.push_char(match char {
      '\u{2010}' | '\u{2011}' => '-'
      _ if unicode.category(char) == :space_separator => ' '
      else => char
    })
  }

  unicode.nfc(unicode.trim_where(visible, is_padding))
}
