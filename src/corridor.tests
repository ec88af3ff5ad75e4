const names: List<Text> = ["Héroes", "Virrey", "Alcalá"]

fn stations(rows: Str) -> Stations { parse_stations("station,seconds\n{rows}") }
fn trips(rows: Str) -> Trips { parse_trips("from,to,trips\n{rows}", names) }

test "stations are read in order, with the running time to each" {
  expect stations("Héroes,\n Virrey , 90\nAlcalá,75\n") == Stations { names, running: [90, 75] }
  expect stations("A,0\nB,1\n").running == [1]
}

test "a spreadsheet's byte-order mark, semicolons and extra columns are accepted" {
  text = "\u{feff}seconds;station;zone\r\n;Héroes;B\r\n90;Virrey;B\r\n75;Alcalá;B\r\n"
  expect parse_stations(text) == Stations { names, running: [90, 75] }
}

test "an extra column's commas aren't taken for the separator" {
  text =
    "station;seconds;street, area, zone, city\nA;;80, Suba, N, Bogotá\nB;90;85, Usme, S, Bogotá\n"
  expect parse_stations(text) == Stations { names: ["A", "B"], running: [90] }
}

test "spaces around a quoted cell are ignored" {
  expect parse_trips("from, to, trips\nA, \"B, sur\" , 4\n", ["A", "B, sur"]) == [[0, 4], [0, 0]]
}

test "a no-break space after a name doesn't make another station" {
  expect stations("A,\nB,5\nB\u{a0},5\n") fails BadRow { line: 4, mistake: :repeated_station("B") }
  expect trips("Héroes\u{a0},Virrey,4\n")[0] == [0, 4, 0]
}

type Separator = comma | semicolon | tab | bar
type Running = u32 where it >= 1
type Gaps = List<Running> where 1 <= it.size <= 5

// Some names have a separator or a quote in them, and some differ only by case or an accent.
const odd_names: List<Text> = [
  "Héroes",
  "Heroes",
  "héroes",
  "Calle 85, sur",
  "a;b|c",
  `El "Virrey"`,
]

type Padding = no_space | space | two_spaces
type NameSpace = no_space | no_break | thin
type Commas = Int where 0 <= it <= 6

// All that may differ between two files with the same meaning.
data Style {
  separator: Separator,
  padding: Padding,       // around each cell, outside any quotes
  name_space: NameSpace,  // around each station's name
  extra_column: Commas?,  // how many commas it has in each row, if there is one
  extra_is_first: Bool,
  quotes_all: Bool,  // or else just the cells that have a quote or this file's separator
}

fn Style.name(self, name: Str) -> Text {
  space = ["", "\u{a0}", "\u{2009}"][Int(@name_space)]
  "{space}{name}{space}"
}

fn Style.line(self, cells: [Text]) -> Text {
  separator = [",", ";", "\t", "|"][Int(@separator)]
  var whole = copy cells
  if @extra_column is some(commas) {
    whole.insert(if @extra_is_first { 0 } else { cells.size }, "note{", more".repeat(commas)}")
  }

  padding = " ".repeat(Int(@padding))
  written = whole.map(cell => {
    is_quoted = @quotes_all or cell.contains(separator) or cell.has('"')
    quoted = if is_quoted { "\"{cell.replace(`"`, `""`)}\"" } else { cell }
    "{padding}{quoted}{padding}"
  })

  written.join(separator) + "\n"
}

test "a corridor that's written in any style reads back the same" (
  running: Gaps,
  counts: List<(u8, u8, u32)>,
  first_name: u8,
  style: Style,
) {
  size = running.size + 1
  written = List.filled_by(size, at => odd_names[(at + first_name) % odd_names.size])
  var stations_text = style.line(["station", "seconds"])
  for at, name in written {
    stations_text.add(style.line([
      style.name(name),
      if at == 0 { "" } else { "{running[at - 1]}" },
    ]))
  }

  read = parse_stations(stations_text)
  expect read.names == written and read.running == running.map(seconds => u32(seconds))

  var rows = Map.of_pairs([((1, 0), u32.max_value())])
  for (from, to, riders) in counts {
    if from % size != to % size { rows[(from % size, to % size)] = riders }
  }

  var trips_text = style.line(["from", "to", "trips"])
  for (from, to), riders in rows {
    trips_text.add(style.line([style.name(written[from]), style.name(written[to]), "{riders}"]))
  }

  expect parse_trips(trips_text, written)
    == List.filled_by(size, from => List.filled_by(size, to => rows.get((from, to)) else 0))
}

// What someone might type in a notes column, and whether it leaves a quoted cell open.
table Note     | typed: Str   | is_open: Bool {
  plain        | "seen"       | false
  quoted       | `"a,b;c|d"`  | false
  quoted_ditto | `""""`       | false
  ditto        | `"`          | true
  three_quotes | `"""`        | true
  unfinished   | `"see below` | true
}

table Ending | typed: Str {
  lf         | "\n"
  cr_lf      | "\r\n"
  blank_line | "\n\n"
}

// These are for the headings, and then for each row.
type Notes = List<Note> where 3 <= it.size <= 6

test "every line is read as a row, or the file is refused where a quoted cell is left open" (
  notes: Notes,
  style: Style,
  ending: Ending,
  column: u8,
) {
  // One text serves as both files.
  var text = "", first_open: Size? = none, has_later_quote = false
  for at, note in notes {
    var cells: List<Text> = ["station", "seconds", "from", "to", "trips"]
    if at > 0 { cells = ["S{at}", "{at - 1}", "S1", "S{at}", "{at - 1}"] }
    cells.insert(column % 6, "@")
    if note.is_open and first_open is none { first_open = text.count("\n") + 1 }
    line = style.line(cells).replace(`"@"`, "@")
    has_later_quote = line.cut('@').1 is some(rest) and rest.has('"')
    text.add(line.replace("@", note.typed).replace("\n", ending.typed))
  }

  written = List.filled_by(notes.size - 1, at => "S{at + 1}")
  if has_later_quote and first_open is some(stray) {
    // A later cell's quote closes this one, on the same line but in the wrong place.
    expect parse_stations(text) fails csv.ParseError { line: stray, .. }
    expect parse_trips(text, written) fails csv.ParseError { line: stray, .. }
  } else if first_open is some(line) {
    expected = "line {line}: a quoted cell has to end on the line where it starts"
    expect ("{parse_stations(text)}" catch e { "{e}" }) == expected
    expect ("{parse_trips(text, written)}" catch e { "{e}" }) == expected
  } else {
    expect parse_stations(text).names == written
    expect parse_trips(text, written)[0] == List.filled_by(written.size, at => u32(at))
  }
}

test "a quoted cell can't run past a lone CR, or to the end of the file" {
  note = each("\"\rVirrey,Alcalá,5,\"\n", "\"", " \"soon")
  expect parse_trips("from,to,trips,note\nHéroes,Virrey,4,{note}", names) fails BadRow {
    line: 2,
    mistake: :open_quote,
  }
}

test "a running time that isn't a plain whole number is refused" {
  seconds = each("-1", "2.5", "1.000", "1:30", "4294967296")
  expect stations("A,\nB,{seconds}\n") fails csv.RecordError { line: 3, .. }
}

test "a count with a comma in it is refused, and not cut short" {
  expect trips("Héroes,Virrey,1,500\n") fails csv.ParseError { line: 2, .. }
}

test "a mistake in the stations is refused with its line" {
  expect stations("A,\n") fails BadRow { line: 2, mistake: :too_few_stations }
  expect stations("") fails BadRow { line: 1, mistake: :too_few_stations }
  expect stations("A,\n ,5\n") fails BadRow { line: 3, mistake: :blank_name }
  expect stations("A,\nB,5\nA,5\n") fails BadRow { line: 4, mistake: :repeated_station("A") }
  expect stations("A,5\nB,\n") fails BadRow { line: 2, mistake: :first_has_seconds }
  expect stations("A,\nB,{each("", "0")}\n") fails BadRow { line: 3, mistake: :no_seconds }
}

test "each direction has its own count, and a pair with no row has none" {
  expect trips("Héroes,Alcalá,40\nAlcalá,Héroes,7\nVirrey,Virrey,0\n")
    == [[0, 0, 40], [0, 0, 0], [7, 0, 0]]
}

test "a mistake in the trips is refused with its line" {
  expect trips("Héroes,Suba,4\n") fails BadRow { line: 2, mistake: :unknown_station("Suba") }
  expect trips("Suba,Héroes,4\n") fails BadRow { line: 2, mistake: :unknown_station("Suba") }
  expect trips("Virrey,Virrey,4\n") fails BadRow { line: 2, mistake: :same_station }
  expect trips("Héroes,Virrey,0\nHéroes,Virrey,4\n") fails BadRow {
    line: 3,
    mistake: :repeated_pair,
  }
}

test "a trips file with no rows is refused, and not taken for a corridor with no riders" {
  text = each("", "from,to,trips\n", "something,else\n")
  expect parse_trips(text, names) fails BadRow { line: 1, mistake: :no_counts }
}

// In Colombia, 1.000 is a thousand, so it mustn't be read as one.
test "a count that isn't a plain whole number is refused" {
  count = each("", "-1", "2.5", "1.000", "many", "4294967296")
  expect trips("Héroes,Virrey,{count}\n") fails csv.RecordError { line: 2, .. }
}

test "damaged input is read or refused, and doesn't panic" (position: u8, new_byte: u8?) {
  var input = copy "station,seconds,from,to,trips\nA,,A,B,3\n\"B\",60,B,A,4\n".bytes
  index = Int(position) % input.size
  if new_byte is some(byte) { input[index] = byte } else { input.truncate(index) }
  text = input.utf8_lossy()
  _ = parse_trips(text, parse_stations(text).names) catch _ { return }
}
