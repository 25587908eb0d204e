// How wide a person's name is lettered. Fonts differ, so it's then drawn at exactly this width.
import text_search
import unicode

// For bold letters whose size is 1.
pub fn width_of(text: Str) -> F64 {
  var total = 0.0
  for letter in text.chars {
    for plain in text_search.fold("{letter}").chars {
      total += if unicode.is_upper(letter) { capital_width(plain) } else { small_width(plain) }
    }
  }

  max(total, 0.5)
}

table capital_width(letter: Char) -> F64 {
  'i' or 'j' => 0.42
  'm' or 'w' => 0.93
  else       => 0.69
}

table small_width(letter: Char) -> F64 {
  ' ' or '\'' or '.' or ','       => 0.26
  'f' or 'i' or 'j' or 'l' or 't' or '!' or '(' or ')' or '-' => 0.31
  'r' or 's'                      => 0.4
  'm' or 'w' or '&' or '%' or '@' => 0.78
  '\u{1100}'..='\u{10ffff}'       => 1.0
  else                            => 0.51
}

expect width_of("Émile") == width_of("E\u{301}mile") and width_of("Émile") > width_of("emile")
