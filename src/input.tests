// What may be typed in a column of notes, and whether that's a whole CSV cell by itself.
table Note  | typed: Str         | is_whole: Bool {
  empty     | ""                 | true
  plain     | "pipe"             | true
  quoted    | `"pipe, 3"" wide"` | true
  two_lines | "\"pipe\nwide\""   | true
  ditto     | `"`                | false
  opening   | `"pipe`            | false
  closing   | `3"`               | false
}

table Ending | typed: Str | is_allowed: Bool {
  lf         | "\n"       | true
  crlf       | "\r\n"     | true
  cr         | "\r"       | false
  form_feed  | "\u{c}"    | false
  next_line  | "\u{85}"   | false
  separator  | "\u{2028}" | false
}

type Position = Int where 0 <= it <= 2

fn typed_row(id: Str, note: Str, note_at: Position) -> Text {
  var cells: List<Text> = [id, "{id} again"]
  cells.insert(note_at, note)
  cells.join(",")
}

// Returns none if the file is refused.
fn ids_in(text: Str) -> List<Text>? {
  var ids = List<Text>()
  each_row(text, ["id"], (_, _, cells) => ids.push(cells[0])) catch _ { return none }
  ids
}

test "every row that was typed is read, or else the file is malformed and refused" (
  notes: List<Note>,
  note_at: Position,
  ending: Ending,
) {
  var text = typed_row("id", "note", note_at), ids = List<Text>()
  for id, note in notes {
    text.add("{ending.typed}{typed_row("{id}", note.typed, note_at)}")
    ids.push("{id}")
  }

  if ids_in(text) is some(found) {
    expect found == ids
  } else {
    expect not ending.is_allowed or notes.any(note => not note.is_whole)
  }
}

test "a heading or a note may have several lines, unless they could be rows" {
  note = "\"1,200,000\nwas 1,500,000\""
  heading = each("\"our\nnote\"", "\"our\r\nnote\"")
  expect ids_in("id,supplier,date,yen,{heading}\n1,a,b,5,{note}\n2,a,b,6,") == ["1", "2"]

  // With only three columns, the note's second line has as many cells as a row.
  expect ids_in("id,yen,{heading}\n1,5,{note}\n2,6,") is none
}
