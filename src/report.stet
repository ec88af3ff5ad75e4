// The report that the planner reads.
import unicode { Align }
import ./choice { Choice }
import ./corridor { Corridor }
import ./estimate { segment_loads }
import ./journeys { Journey, changed_journeys }
import ./old_module { Loads }
import ./plan { Plan, Service }

pub fn render(choice: Choice) -> Text {
  // Each table of loads is for the plan that it names.
  claim before loads(corridor, age, plan) {
    corridor == choice.corridor
      and ((age == "Old" and plan == choice.baseline.plan)
        or (age == "New" and plan == choice.adopted.plan))
  }

  // Neither plan goes without one.
  claim if succeeds {
    has_loads("Old") and (choice.adopted == choice.baseline or has_loads("New"))
  }

  // A new plan has both tables of journeys, and they leave out none that loses or gains.
  claim if succeeds and choice.adopted != choice.baseline {
    last changed_journeys(of) returned changed
      and of == choice
      and is_tabled("lose", changed.filter(journey => journey.after > journey.before))
      and is_tabled("gain", changed.filter(journey => journey.after < journey.before))
  }

  // There is no third, in which a journey could be listed again.
  claim journey_table.calls.size <= 2

  var sections: List<Text> = [summary(choice), patterns(choice)]
  for (age, plan) in plans(choice) { sections.push(loads(choice.corridor, age, plan)) }
  if choice.adopted != choice.baseline {
    names = choice.corridor.stations.names
    changed = changed_journeys(choice)
    sections.push(journey_table("lose", changed.filter(journey => journey.change() > 0), names))
    sections.push(journey_table("gain", changed.filter(journey => journey.change() < 0), names))
  }

  sections.join("\n")
}

spec fn has_loads(age: Str) -> Bool {
  any loads(_, named, _) returned _ { named == age }
}

spec fn is_tabled(verb: Str, journeys: [Journey]) -> Bool {
  any journey_table(title, listed, _) returned _ { title == verb and listed == journeys }
}

// Returns the old plan, and the new one if there is one.
fn plans(choice: Choice) -> List<(Text, Plan)> {
  var named: List<(Text, Plan)> = [("Old", choice.baseline.plan)]
  if choice.adopted != choice.baseline { named.push(("New", choice.adopted.plan)) }
  named
}

fn summary(choice: Choice) -> Text {
  before = choice.baseline.total(choice.corridor.trips)
  after = choice.adopted.total(choice.corridor.trips)
  if choice.adopted == choice.baseline {
    return "The old plan stays: no plan was found that saves time within the limit.\n"
      + "An hour's riders spend {hours(before)} hours waiting and riding.\n"
  }

  percent = tenths(100 * (before - after), before)
  "A new plan is adopted. It saves an hour's riders {hours(before - after)} hours ({percent}%).\n"
    + "They spend {hours(after)} hours waiting and riding, against {hours(before)} before.\n"
}

fn patterns(choice: Choice) -> Text {
  var heading: List<Text> = [""], services = List<Service>()
  for (age, plan) in plans(choice) {
    for number, service in plan.services {
      heading.push("{age} {service_name(number)}")
      services.push(service)
    }
  }

  var rows: List<List<Text>> = [heading, row("Buses", services.map(service => "{service.buses}"))]
  for station, name in choice.corridor.stations.names {
    rows.push(row(name, services.map(service => stop_mark(service, station))))
  }

  section("Stopping patterns", rows, text_columns: 1)
}

fn loads(corridor: Corridor, age: Str, plan: Plan) -> Text {
  // The loads are this plan's, and have passed their check.
  claim before segment_loads(on, of) { on == corridor and of == plan }
  claim if succeeds { segment_loads returned _ }

  names = corridor.stations.names
  var heading: List<Text> = ["Segment"], running = List<Loads>()
  for number, service_loads in segment_loads(corridor, plan) {
    if plan.services[number].buses == 0 { continue }
    heading.extend([service_name(number), "per bus"])
    running.push(service_loads)
  }

  var rows: List<List<Text>> = [heading]
  for at in 0..names.size - 1 {
    cells = running.flat_map(one => load_cells(one.outbound[at], one.buses))
    rows.push(row("{names[at]} > {names[at + 1]}", cells))
  }

  for at in reverse 0..names.size - 1 {
    cells = running.flat_map(one => load_cells(one.inbound[at], one.buses))
    rows.push(row("{names[at + 1]} > {names[at]}", cells))
  }

  section("{age} plan's segment loads, in riders an hour", rows, text_columns: 1)
}

fn load_cells(riders: F64, buses: F64) -> List<Text> {
  [riders.to_fixed(0), (riders / buses).to_fixed(0)]
}

// Lists the largest changes first.
fn journey_table(verb: Str, listed: [Journey], names: [Text]) -> Text {
  if listed.is_empty() { return "No journeys {verb}.\n" }

  var rows: List<List<Text>> = [["From", "To", "Riders", "Old", "New", "Change"]]
  for journey in listed.sorted_by(journey => -journey.change().abs()) {
    sign = if journey.change() > 0 { "+" } else { "-" }
    rows.push([
      names[journey.from],
      names[journey.to],
      "{journey.riders}",
      seconds(journey.before),
      seconds(journey.after),
      "{sign}{seconds(journey.change().abs())}",
    ])
  }

  riders = listed.sum(journey => Int(journey.riders))
  title = "Journeys that {verb}, in seconds ({riders.with_noun("rider", "riders")} an hour)"
  section(title, rows, text_columns: 2)
}

fn service_name(number: Size) -> Text {
  if number == 0 { "local" } else { "express {number}" }
}

fn stop_mark(service: Service, station: Size) -> Text {
  if service.buses > 0 and service.stops[station] { "stop" } else { "-" }
}

fn row(label: Str, cells: [Text]) -> List<Text> {
  var whole: List<Text> = [label]
  whole.extend(cells)
  whole
}

// Returns a title over a table whose first columns are aligned left, and the others right.
fn section(title: Str, rows: [List<Text>], text_columns: Size) -> Text {
  alignments =
    List.filled_by(rows[0].size, at => if at < text_columns { Align.left } else { :right })
  "{title}\n{unicode.format_table(rows, alignments)}"
}

fn hours(milliseconds: i128) -> Text { tenths(milliseconds, 3_600_000) }

fn seconds(milliseconds: Int) -> Text { tenths(milliseconds, 1000) }

// Returns amount / unit with one decimal place.
fn tenths(amount: i128, unit: i128) -> Text {
  require amount >= 0 and unit > 0

  rounded = (amount * 20 + unit) / (unit * 2)
  "{rounded / 10}.{rounded % 10}"
}
