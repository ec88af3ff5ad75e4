// A corridor's stations and trip counts, and how they're read from CSV.
import csv
import unicode

pub type Seconds = u32

// The stations in order. Everywhere else, a station is its position in `names`.
pub data Stations {
  names: List<Text>,
  running: List<Seconds>,  // from each station to the next, for a bus that doesn't stop
} where names.size >= 2 and running.size == names.size - 1

// Riders an hour, as `trips[from][to]`.
pub type Trips = List<List<u32>>

pub data Corridor {
  stations: Stations,
  trips: Trips,
  dwell: Seconds,    // what a stop on the way adds to a ride
  layover: Seconds,  // how long a bus stands at each terminal
} where is_square(trips, stations.names.size)

pub fn Corridor.size(self) -> Size { @stations.names.size }

// Says whether a table has one cell for each ordered pair of stations.
pub fn is_square<T>(rows: [List<T>], size: Int) -> Bool {
  rows.size == size and rows.all(row => row.size == size)
}

pub type Mistake =
  | open_quote
  | too_few_stations
  | blank_name
  | repeated_station(Text)
  | first_has_seconds
  | no_seconds
  | unknown_station(Text)
  | repeated_pair
  | same_station
  | no_counts

pub data BadRow { line: Size, mistake: Mistake }

pub BadRow is Shown {
  fn text(self) -> Text {
    message: Text = match @mistake {
      :open_quote => "a quoted cell has to end on the line where it starts"
      :too_few_stations => "a corridor needs at least two stations"
      :blank_name => "the station has no name"
      :repeated_station(name) => "{name} is listed twice"
      :first_has_seconds => "no station comes before the first, so its seconds must be empty or 0"
      :no_seconds => "the seconds from the station before must be at least 1"
      :unknown_station(name) => "there is no station named \"{name}\""
      :repeated_pair => "trips from this station to that one are already counted"
      :same_station => "a trip can't end at the station where it starts"
      :no_counts => "the file has no trip counts"
    }

    "line {@line}: {message}"
  }
}

data StationRow { station: Text, seconds: Seconds? }
StationRow is csv.Csv

data TripRow { from: Text, to: Text, trips: u32 }
TripRow is csv.Csv

// Calls `handle` with each row and its line number.
fn each_row<Row: csv.Csv + Owned>(text: Str, handle: fn(Row, Size) fails BadRow) {
  if text.lines().find_where(line => leaves_quote_open(line)) is some(index) {
    fail BadRow { line: index + 1, mistake: :open_quote }
  }

  separator = separator_of(text, csv.column_names<Row>())
  strict = without_spaces_around_quotes(text, separator)
  var reader = csv.named_reader(strict, separator)
  while reader.next() {
    handle(reader.decode<Row>(csv.RecordOptions { trim_cells: true }), reader.line)
  }
}

// CSV lets a quoted cell run over several lines, so two ditto marks would swallow the rows between
// them. A CR by itself ends a line in some editors, so it counts as one's end here.
fn leaves_quote_open(line: Str) -> Bool {
  // An open quote in a heading can hide the file's separator, so each one is tried. That refuses no
  // good line, since its quotes come in pairs.
  separators.any(separator => {
    strict = without_spaces_around_quotes(line.cut('\r').0, separator)
    _ = csv.rows(strict, separator) catch e { return e.kind is :unclosed_quote }
    false
  })
}

const separators: List<csv.Separator> = [',', ';', '\t', '|']

// A spreadsheet in Colombia saves its CSV with semicolons, so this finds the separator that gives
// the header these columns. If none does, the likeliest one will give the clearest error.
fn separator_of(text: Str, columns: [Text]) -> csv.Separator {
  for separator in separators {
    strict = without_spaces_around_quotes(text, separator)
    reader = csv.named_reader(strict, separator) catch _ { continue }
    if columns.all(column => reader.names.any(name => name.trim() == column)) { return separator }
  }

  csv.guess_separator(text)
}

fn without_spaces_around_quotes(text: Str, separator: csv.Separator) -> Text {
  csv.repair(text, separator, csv.Leniency { trim_around_quotes: true })
}

pub fn parse_stations(text: Str) -> Stations {
  var names = List<Text>(), running = List<Seconds>(), last_line: Size = 1
  each_row<StationRow>(text, (row, line) => {
    seconds = row.seconds else 0
    name = unicode.trim(row.station)
    if name.is_empty() { fail BadRow { line, mistake: :blank_name } }
    if names.has(name) { fail BadRow { line, mistake: :repeated_station(name) } }

    if names.is_empty() {
      if seconds != 0 { fail BadRow { line, mistake: :first_has_seconds } }
    } else {
      if seconds == 0 { fail BadRow { line, mistake: :no_seconds } }
      running.push(seconds)
    }

    names.push(name)
    last_line = line
  })

  if names.size < 2 { fail BadRow { line: last_line, mistake: :too_few_stations } }
  Stations { names, running }
}

// A name has to match exactly, apart from the spaces around it.
pub fn find_station(names: [Text], name: Str) -> Size? {
  claim if result is some(station) {
    station < names.size and names[station] == unicode.trim(name)
  }

  claim (result is none) == not names.has(unicode.trim(name))

  names.find(unicode.trim(name))
}

// A pair of stations that has no row has no trips.
pub fn parse_trips(text: Str, names: [Text]) -> Trips {
  var trips = List.filled(names.size, List.filled(names.size, u32(0)))
  var counted = Set<(Int, Int)>()
  each_row<TripRow>(text, (row, line) => {
    from = find_station(names, row.from)
      else fail BadRow { line, mistake: :unknown_station(row.from) }
    to = find_station(names, row.to) else fail BadRow { line, mistake: :unknown_station(row.to) }
    if from == to and row.trips > 0 { fail BadRow { line, mistake: :same_station } }
    if counted.has((from, to)) { fail BadRow { line, mistake: :repeated_pair } }
    counted.add((from, to))
    trips[from][to] = row.trips
  })

  if counted.is_empty() { fail BadRow { line: 1, mistake: :no_counts } }
  trips
}
