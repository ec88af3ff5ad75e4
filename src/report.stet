// The report that the planner reads.
import unicode { Align }
import ./choice { Choice }
import ./journeys { Journey, changed_journeys }
import ./load_table { Capacity, RoundedLoad, LoadTable, Riders, carries_at_most }
import ./plan { Plan, Service }

pub fn render(choice: Choice) -> Text {
  // Each table of loads is for the plan that it names.
  claim before LoadTable.of(corridor, _) { corridor == choice.corridor }
  claim before loads(age, figures, names, _) {
    names == choice.corridor.stations.names
      and ((age == "Old" and figures.plan == choice.baseline.plan)
        or (age == "New" and figures.plan == choice.adopted.plan))
  }

  // With a capacity, the tables have the very figures that the plan was chosen by, and so does the
  // line that says whether it fits.
  claim before loads(age, figures, _, capacity) {
    capacity == choice.capacity()
      and if choice.crowding is some(crowding) {
        figures == if age == "Old" { crowding.baseline } else { crowding.adopted }
      }
  }

  claim before fit_line(figures, capacity) {
    choice.crowding is some(crowding)
      and figures == crowding.adopted
      and capacity == crowding.capacity
  }

  claim if succeeds and choice.crowding is not none { fit_line returned _ }

  // The line on the required stops speaks of the old plan, even if there's a new one.
  claim before stops_line(required, old_plan, names) {
    required == choice.required
      and old_plan == choice.baseline.plan
      and names == choice.corridor.stations.names
  }

  // Neither plan goes without its loads.
  claim if succeeds {
    has_loads("Old") and (choice.adopted == choice.baseline or has_loads("New"))
  }

  // A new plan has both tables of journeys, and they leave out none that loses or gains.
  claim if succeeds and choice.adopted != choice.baseline {
    last changed_journeys(of) returned changed
      and of == choice
      and is_tabled("lose", changed.filter(journey => journey.after > journey.before))
      and is_tabled("gain", changed.filter(journey => journey.after < journey.before))
  }

  // There is no third, in which a journey could be listed again.
  claim journey_table.calls.size <= 2

  names = choice.corridor.stations.names
  tables = load_tables(choice)
  var sections: List<Text> = [summary(choice), patterns(choice)]
  if choice.crowding is some(crowding) {
    sections[0].add(fit_line(crowding.adopted, crowding.capacity))
    sections.push(fullest_buses(tables, names, crowding.capacity))
  }

  if not choice.required.is_empty() {
    sections[0].add(stops_line(choice.required, choice.baseline.plan, names))
  }

  for (age, figures) in tables { sections.push(loads(age, figures, names, choice.capacity())) }
  if choice.adopted != choice.baseline {
    changed = changed_journeys(choice)
    sections.push(journey_table("lose", changed.filter(journey => journey.change() > 0), names))
    sections.push(journey_table("gain", changed.filter(journey => journey.change() < 0), names))
  }

  sections.join("\n")
}

spec fn has_loads(age: Str) -> Bool {
  any loads(named, _, _, _) returned _ { named == age }
}

spec fn is_tabled(verb: Str, journeys: [Journey]) -> Bool {
  any journey_table(title, listed, _) returned _ { title == verb and listed == journeys }
}

// Returns the old plan, and the new one if there is one.
fn plans(choice: Choice) -> List<(Text, Plan)> {
  var named: List<(Text, Plan)> = [("Old", choice.baseline.plan)]
  if choice.adopted != choice.baseline { named.push(("New", choice.adopted.plan)) }
  named
}

fn load_tables(choice: Choice) -> List<(Text, LoadTable)> {
  old_loads = choice.crowding?.baseline else LoadTable.of(choice.corridor, choice.baseline.plan)
  if choice.adopted == choice.baseline { return [("Old", old_loads)] }

  new_loads = choice.crowding?.adopted else LoadTable.of(choice.corridor, choice.adopted.plan)
  [("Old", old_loads), ("New", new_loads)]
}

fn summary(choice: Choice) -> Text {
  before = choice.baseline.total(choice.corridor.trips)
  after = choice.adopted.total(choice.corridor.trips)
  if choice.adopted == choice.baseline {
    reason = if not choice.required.is_empty() {
      "no better plan was found that makes the required stops"
    } else if choice.capacity() is none {
      "no plan was found that saves time within the limit"
    } else {
      "no better plan was found for this limit and capacity"
    }

    return "The old plan stays: {reason}.\n"
      + "An hour's riders spend {hours(before)} hours waiting and riding.\n"
  }

  // With no riders both totals are 0, and a plan may still be adopted for its stops.
  percent: Text = if after == before { "0.0" } else { tenths(100 * (before - after), before) }
  "A new plan is adopted. It saves an hour's riders {hours(before - after)} hours ({percent}%).\n"
    + "They spend {hours(after)} hours waiting and riding, against {hours(before)} before.\n"
}

fn fit_line(figures: LoadTable, capacity: Capacity) -> Text {
  claim result.starts_with("This plan fits:") == carries_at_most(figures, capacity)

  fullest = figures.fullest()
  verdict = if fullest <= capacity { "fits" } else { "is overfull" }
  "This plan {verdict}: its fullest bus carries {fullest}, and the capacity is {capacity}.\n"
}

// Lists each station once, in the corridor's order.
fn stops_line(required: [Size], old_plan: Plan, names: [Text]) -> Text {
  var listed = List<Text>()
  for station, name in names {
    if not required.has(station) { continue }
    listed.push(if old_plan.skips(station) { "{name} (skipped in the old plan)" } else { name })
  }

  "Required stops: {listed.join(", ")}.\n"
}

fn patterns(choice: Choice) -> Text {
  var heading: List<Text> = [""], services = List<Service>()
  for (age, plan) in plans(choice) {
    for number, service in plan.services {
      heading.push("{age} {service_name(number)}")
      services.push(service)
    }
  }

  var rows: List<List<Text>> = [heading, row("Buses", services.map(service => "{service.buses}"))]
  for station, name in choice.corridor.stations.names {
    rows.push(row(name, services.map(service => stop_mark(service, station))))
  }

  section("Stopping patterns", rows, text_columns: 1)
}

fn fullest_buses(tables: [(Text, LoadTable)], names: [Text], capacity: Capacity) -> Text {
  segments = segment_names(names)
  var rows: List<List<Text>> = [["Service", "Segment", "Per bus", "Buses", "Needed"]]
  for (age, figures) in tables {
    for column in figures.columns {
      at = column.fullest_row()
      per_bus = column.loads[at].per_bus
      rows.push([
        "{age} {service_name(column.service)}",
        segments[at],
        per_bus_cell(per_bus, capacity),
        "{column.buses}",
        "{column.buses_needed(capacity)}",
      ])
    }
  }

  section("Fullest buses", rows, text_columns: 2)
}

fn loads(age: Str, figures: LoadTable, names: [Text], capacity: Capacity?) -> Text {
  var heading: List<Text> = ["Segment"]
  for column in figures.columns { heading.extend([service_name(column.service), "per bus"]) }

  var rows: List<List<Text>> = [heading]
  for at, segment in segment_names(names) {
    cells = figures.columns.flat_map(column => load_cells(column.loads[at], capacity))
    rows.push(row(segment, cells))
  }

  section("{age} plan's segment loads, in riders an hour", rows, text_columns: 1)
}

// Names the rows of a load table, out and then back.
fn segment_names(names: [Text]) -> List<Text> {
  passed = names + names[..names.size - 1].reversed()
  List.filled_by(passed.size - 1, at => "{passed[at]} > {passed[at + 1]}")
}

fn load_cells(load: RoundedLoad, capacity: Capacity?) -> List<Text> {
  ["{load.riders}", per_bus_cell(load.per_bus, capacity)]
}

fn per_bus_cell(riders: Riders, capacity: Capacity?) -> Text {
  if capacity is some(most) and riders > most { "*{riders}" } else { "{riders}" }
}

// Lists the largest changes first.
fn journey_table(verb: Str, listed: [Journey], names: [Text]) -> Text {
  if listed.is_empty() { return "No journeys {verb}.\n" }

  var rows: List<List<Text>> = [["From", "To", "Riders", "Old", "New", "Change"]]
  for journey in listed.sorted_by(journey => -journey.change().abs()) {
    sign = if journey.change() > 0 { "+" } else { "-" }
    rows.push([
      names[journey.from],
      names[journey.to],
      "{journey.riders}",
      seconds(journey.before),
      seconds(journey.after),
      "{sign}{seconds(journey.change().abs())}",
    ])
  }

  riders = listed.sum(journey => Int(journey.riders))
  title = "Journeys that {verb}, in seconds ({riders.with_noun("rider", "riders")} an hour)"
  section(title, rows, text_columns: 2)
}

fn service_name(number: Size) -> Text {
  if number == 0 { "local" } else { "express {number}" }
}

fn stop_mark(service: Service, station: Size) -> Text {
  if service.buses > 0 and service.stops[station] { "stop" } else { "-" }
}

fn row(label: Str, cells: [Text]) -> List<Text> {
  var whole: List<Text> = [label]
  whole.extend(cells)
  whole
}

// Returns a title over a table whose first columns are aligned left, and the others right.
fn section(title: Str, rows: [List<Text>], text_columns: Size) -> Text {
  alignments =
    List.filled_by(rows[0].size, at => if at < text_columns { Align.left } else { :right })
  "{title}\n{unicode.format_table(rows, alignments)}"
}

fn hours(milliseconds: i128) -> Text { tenths(milliseconds, 3_600_000) }

fn seconds(milliseconds: Int) -> Text { tenths(milliseconds, 1000) }

// Returns amount / unit with one decimal place.
fn tenths(amount: i128, unit: i128) -> Text {
  require amount >= 0 and unit > 0

  rounded = (amount * 20 + unit) / (unit * 2)
  "{rounded / 10}.{rounded % 10}"
}
