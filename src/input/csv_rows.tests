// What may be typed in a column of notes, and whether that's a whole CSV cell by itself.
table Note  | typed: Str         | is_whole: Bool {
  empty     | ""                 | true
  plain     | "pipe"             | true
  quoted    | `"pipe, 3"" wide"` | true
  two_lines | "\"pipe\nwide\""   | true
  ditto     | `"`                | false
  opening   | `"pipe`            | false
  closing   | `3"`               | false
}

table Ending   | typed: Str | is_allowed: Bool {
  lf           | "\n"       | true
  crlf         | "\r\n"     | true
  cr           | "\r"       | false
  vertical_tab | "\u{b}"    | false
  form_feed    | "\u{c}"    | false
  next_line    | "\u{85}"   | false
  separator    | "\u{2028}" | false
  paragraph    | "\u{2029}" | false
}

type Position = Int where 0 <= it <= 2

fn typed_row(id: Str, note: Str, note_at: Position) -> Text {
  var cells: List<Text> = [id, "{id} again"]
  cells.insert(note_at, note)
  cells.join(",")
}

fn ids_in(text: Str) -> List<Text> {
  var ids = List<Text>()
  each_row(text, ["id"], (_, _, cells) => ids.push(cells[0]))
  ids
}

test "every row that was typed is read, or else the file is malformed and refused" (
  notes: List<Note>,
  note_at: Position,
  ending: Ending,
) {
  var text = typed_row("id", "note", note_at), ids = List<Text>()
  for id, note in notes {
    text.add("{ending.typed}{typed_row("{id}", note.typed, note_at)}")
    ids.push("{id}")
  }

  found = ids_in(text) catch _ {
    expect not ending.is_allowed or notes.any(note => not note.is_whole)
    return
  }

  expect found == ids
}

// Unlike CR and LF, these may be in a cell that has no quote marks.
type RareBreak = Ending where it is not :lf | :crlf | :cr

test "rows between two stray quote marks are refused, whichever way each of them ends" (
  endings: List<Ending>,
  last_ending: Ending,
  note_at: Position,
) {
  opener = each(Note.ditto, Note.opening)
  closer = each(Note.ditto, Note.closing)
  var text = "{typed_row("id", "note", note_at)}\n{typed_row("first", opener.typed, note_at)}"
  for ending in endings {
    text.add("{ending.typed}{typed_row("between", "", note_at)}")
  }

  text.add("{last_ending.typed}{typed_row("last", closer.typed, note_at)}\n")

  expect ids_in(text) fails BadLine { line: 2, .. }
}

test "a line break in one of their cells doesn't hide such rows" (
  inside: RareBreak,
  note_at: Position,
) {
  ending = each(Ending.lf, Ending.crlf, Ending.cr)
  id = "two{inside.typed}lines"
  first = typed_row(id, each(Note.ditto, Note.opening).typed, note_at)
  last = typed_row(id, each(Note.ditto, Note.closing).typed, note_at)

  text = "{typed_row("id", "note", note_at)}\n{first}{ending.typed}{last}\n"
  expect ids_in(text) fails BadLine { line: 2, .. }
}

// Its middle lines have too many commas for a row, so it can't be read as one of the files above.
test "a real note is accepted, whichever way each of its lines ends" (
  endings: List<Ending>,
  last_ending: Ending,
  note_at: Position,
) {
  middle = endings.map(ending => "{ending.typed}bolts, nuts, pins, washers").join("")
  note = "\"Parts:{middle}{last_ending.typed}Thanks\""
  rows = [
    typed_row("id", "note", note_at),
    typed_row("1", note, note_at),
    typed_row("2", "", note_at),
  ]

  expect ids_in(rows.join("\n")) == ["1", "2"]
}

test "a heading or a note may have several lines, unless they could be rows" {
  note = "\"1,200,000\nwas 1,500,000\""
  heading = each("\"our\nnote\"", "\"our\r\nnote\"")
  expect ids_in("id,supplier,date,yen,{heading}\n1,a,b,5,{note}\n2,a,b,6,") == ["1", "2"]

  // With only three columns, the note's second line has as many cells as a row.
  expect ids_in("id,yen,{heading}\n1,5,{note}\n2,6,") fails BadLine { .. }
}
