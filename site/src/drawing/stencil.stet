// Fits a case's name on its drawing.

pub const line_height = 14
const letter_width = 7

// Breaks the name between words. What still doesn't fit is cut short with an ellipsis.
pub fn lines(name: Str, width: Int, height: Int) -> List<Text> {
  (columns, rows) = (width / letter_width, height / line_height)
  if columns < 3 or rows < 1 { return [] }

  var found = List<Text>()
  for word in name.split(' ') {
    if word.is_empty() { continue }
    if edit found.last() is some(line)
        and (found.size == rows or line.char_count() + 1 + word.char_count() <= columns) {
      line.add(" {word}")
    } else {
      found.push(word)
    }
  }

  found.map(line => shortened(line, columns))
}

fn shortened(line: Str, columns: Int) -> Text {
  if line.char_count() <= columns { return line }
  var kept = ""
  for letter in line.chars {
    if kept.char_count() < columns - 1 { kept.push_char(letter) }
  }

  "{kept.trim()}…"
}

expect lines("Amp rack 1", 56, 56) == ["Amp rack", "1"]
expect lines("Amp rack 1", 56, 14) == ["Amp rac…"]
expect lines("Überkoffer", 42, 56) == ["Überk…"]
expect lines("Keys", 14, 56) == []
