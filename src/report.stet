// The report that the planner reads.
import unicode { Align }
import ./choice { Choice }
import ./journeys { Journey, changed_journeys }
import ./load_table { Capacity, RoundedLoad, LoadTable, Riders, carries_at_most }
import ./plan { Plan, Service }

table Age  | label: Str {
  old_plan | "Old"
  new_plan | "New"
}

// A plan that the report shows. `figures` holds the plan itself, as well as its loads.
data ShownPlan { age: Age, figures: LoadTable }

pub fn render(choice: Choice) -> Text {
  // Each table of loads is for the plan that it names.
  claim before LoadTable.of(corridor, _) { corridor == choice.corridor }
  claim before loads(age, figures, names, _) {
    names == choice.corridor.stations.names
      and ((age == :old_plan and figures.plan == choice.baseline.plan)
        or (age == :new_plan and figures.plan == choice.adopted.plan))
  }

  // With a capacity, the tables have the very figures that the plan was chosen by, and so does the
  // line that says whether it fits.
  claim before loads(age, figures, _, capacity) {
    capacity == choice.capacity()
      and if choice.crowding is some(crowding) {
        figures == if age == :old_plan { crowding.baseline } else { crowding.adopted }
      }
  }

  claim before fit_line(figures, capacity) {
    choice.crowding is some(crowding)
      and figures == crowding.adopted
      and capacity == crowding.capacity
  }

  claim if succeeds and choice.crowding is not none { fit_line returned _ }

  // The line on the required stops speaks of the old plan, even if there's a new one.
  claim before stops_line(required, old_plan, names) {
    required == choice.required
      and old_plan == choice.baseline.plan
      and names == choice.corridor.stations.names
  }

  // Neither plan goes without its loads.
  claim if succeeds {
    has_loads(:old_plan) and (choice.adopted == choice.baseline or has_loads(:new_plan))
  }

  // A new plan has both tables of journeys, and they leave out none that loses or gains.
  claim if succeeds and choice.adopted != choice.baseline {
    last changed_journeys(of) returned changed
      and of == choice
      and is_tabled("lose", changed.filter(journey => journey.after > journey.before))
      and is_tabled("gain", changed.filter(journey => journey.after < journey.before))
  }

  // There is no third, in which a journey could be listed again.
  claim journey_table.calls.size <= 2

  sections = if choice.adopted == choice.baseline {
    sections_for_old_plan(choice)
  } else {
    sections_for_new_plan(choice)
  }

  sections.join("\n")
}

spec fn has_loads(age: Age) -> Bool {
  any loads(named, _, _, _) returned _ { named == age }
}

spec fn is_tabled(verb: Str, journeys: [Journey]) -> Bool {
  any journey_table(title, listed, _) returned _ { title == verb and listed == journeys }
}

fn sections_for_old_plan(choice: Choice) -> List<Text> {
  var sections: List<Text> = [opening(why_old_plan_stays(choice), choice)]
  sections.append(plan_tables([ShownPlan.of(choice, :old_plan)], choice))
  sections
}

fn sections_for_new_plan(choice: Choice) -> List<Text> {
  names = choice.corridor.stations.names
  plans = [ShownPlan.of(choice, :old_plan), ShownPlan.of(choice, :new_plan)]
  changed = changed_journeys(choice)
  var sections: List<Text> = [opening(what_new_plan_saves(choice), choice)]
  sections.append(plan_tables(plans, choice))
  sections.push(journey_table("lose", changed.filter(journey => journey.change() > 0), names))
  sections.push(journey_table("gain", changed.filter(journey => journey.change() < 0), names))
  sections
}

// With a capacity, the Choice already has the plan's loads.
fn ShownPlan.of(choice: Choice, age: Age) -> ShownPlan {
  figures = match age {
    :old_plan => choice.crowding?.baseline else LoadTable.of(choice.corridor, choice.baseline.plan)
    :new_plan => choice.crowding?.adopted else LoadTable.of(choice.corridor, choice.adopted.plan)
  }

  ShownPlan { age, figures }
}

// Returns the report's first paragraph, which begins with the lines on the outcome.
fn opening(take outcome: Text, choice: Choice) -> Text {
  var lines: List<Text> = [outcome]
  if choice.crowding is some(crowding) { lines.push(fit_line(crowding.adopted, crowding.capacity)) }
  if not choice.required.is_empty() {
    lines.push(stops_line(choice.required, choice.baseline.plan, choice.corridor.stations.names))
  }

  lines.join("")
}

fn why_old_plan_stays(choice: Choice) -> Text {
  reason = if not choice.required.is_empty() {
    "no better plan was found that makes the required stops"
  } else if choice.capacity() is none {
    "no plan was found that saves time within the limit"
  } else {
    "no better plan was found for this limit and capacity"
  }

  total = choice.baseline.total(choice.corridor.trips)
  "The old plan stays: {reason}.\nAn hour's riders spend {hours(total)} hours waiting and riding.\n"
}

fn what_new_plan_saves(choice: Choice) -> Text {
  before = choice.baseline.total(choice.corridor.trips)
  after = choice.adopted.total(choice.corridor.trips)

  // With no riders both totals are 0, and a plan may still be adopted for its stops.
  percent: Text = if after == before { "0.0" } else { tenths(100 * (before - after), before) }
  "A new plan is adopted. It saves an hour's riders {hours(before - after)} hours ({percent}%).\n"
    + "They spend {hours(after)} hours waiting and riding, against {hours(before)} before.\n"
}

fn fit_line(figures: LoadTable, capacity: Capacity) -> Text {
  claim result.starts_with("This plan fits:") == carries_at_most(figures, capacity)

  fullest = figures.fullest()
  verdict = if fullest <= capacity { "fits" } else { "is overfull" }
  "This plan {verdict}: its fullest bus carries {fullest}, and the capacity is {capacity}.\n"
}

// Lists each station once, in the corridor's order.
fn stops_line(required: [Size], old_plan: Plan, names: [Text]) -> Text {
  var listed = List<Text>()
  for station, name in names {
    if not required.has(station) { continue }
    listed.push(if old_plan.skips(station) { "{name} (skipped in the old plan)" } else { name })
  }

  "Required stops: {listed.join(", ")}.\n"
}

fn plan_tables(plans: [ShownPlan], choice: Choice) -> List<Text> {
  names = choice.corridor.stations.names
  var tables: List<Text> = [patterns(plans, names)]
  if choice.capacity() is some(capacity) { tables.push(fullest_buses(plans, names, capacity)) }
  for shown in plans {
    tables.push(loads(shown.age, shown.figures, names, choice.capacity()))
  }

  tables
}

fn patterns(plans: [ShownPlan], names: [Text]) -> Text {
  var heading: List<Text> = [""], services = List<Service>()
  for shown in plans {
    for number, service in shown.figures.plan.services {
      heading.push("{shown.age.label} {service_name(number)}")
      services.push(service)
    }
  }

  var rows: List<List<Text>> = [heading, row("Buses", services.map(service => "{service.buses}"))]
  for station, name in names {
    rows.push(row(name, services.map(service => stop_mark(service, station))))
  }

  section("Stopping patterns", rows, text_columns: 1)
}

fn fullest_buses(plans: [ShownPlan], names: [Text], capacity: Capacity) -> Text {
  segments = segment_names(names)
  var rows: List<List<Text>> = [["Service", "Segment", "Per bus", "Buses", "Needed"]]
  for shown in plans {
    for column in shown.figures.columns {
      at = column.fullest_row()
      per_bus = column.loads[at].per_bus
      rows.push([
        "{shown.age.label} {service_name(column.service)}",
        segments[at],
        per_bus_cell(per_bus, capacity),
        "{column.buses}",
        "{column.buses_needed(capacity)}",
      ])
    }
  }

  section("Fullest buses", rows, text_columns: 2)
}

fn loads(age: Age, figures: LoadTable, names: [Text], capacity: Capacity?) -> Text {
  var heading: List<Text> = ["Segment"]
  for column in figures.columns { heading.extend([service_name(column.service), "per bus"]) }

  var rows: List<List<Text>> = [heading]
  for at, segment in segment_names(names) {
    cells = figures.columns.flat_map(column => load_cells(column.loads[at], capacity))
    rows.push(row(segment, cells))
  }

  section("{age.label} plan's segment loads, in riders an hour", rows, text_columns: 1)
}

// Names the rows of a load table, out and then back.
fn segment_names(names: [Text]) -> List<Text> {
  passed = names + names[..names.size - 1].reversed()
  List.filled_by(passed.size - 1, at => "{passed[at]} > {passed[at + 1]}")
}

fn load_cells(load: RoundedLoad, capacity: Capacity?) -> List<Text> {
  ["{load.riders}", per_bus_cell(load.per_bus, capacity)]
}

fn per_bus_cell(riders: Riders, capacity: Capacity?) -> Text {
  if capacity is some(most) and riders > most { "*{riders}" } else { "{riders}" }
}

// Lists the largest changes first.
fn journey_table(verb: Str, listed: [Journey], names: [Text]) -> Text {
  if listed.is_empty() { return "No journeys {verb}.\n" }

  var rows: List<List<Text>> = [["From", "To", "Riders", "Old", "New", "Change"]]
  for journey in listed.sorted_by(journey => -journey.change().abs()) {
    sign = if journey.change() > 0 { "+" } else { "-" }
    rows.push([
      names[journey.from],
      names[journey.to],
      "{journey.riders}",
      seconds(journey.before),
      seconds(journey.after),
      "{sign}{seconds(journey.change().abs())}",
    ])
  }

  riders = listed.sum(journey => Int(journey.riders))
  title = "Journeys that {verb}, in seconds ({riders.with_noun("rider", "riders")} an hour)"
  section(title, rows, text_columns: 2)
}

fn service_name(number: Size) -> Text {
  if number == 0 { "local" } else { "express {number}" }
}

fn stop_mark(service: Service, station: Size) -> Text {
  if service.buses > 0 and service.stops[station] { "stop" } else { "-" }
}

fn row(label: Str, cells: [Text]) -> List<Text> {
  var whole: List<Text> = [label]
  whole.extend(cells)
  whole
}

// Returns a title over a table whose first columns are aligned left, and the others right.
fn section(title: Str, rows: [List<Text>], text_columns: Size) -> Text {
  alignments =
    List.filled_by(rows[0].size, at => if at < text_columns { Align.left } else { :right })
  "{title}\n{unicode.format_table(rows, alignments)}"
}

fn hours(milliseconds: i128) -> Text { tenths(milliseconds, 3_600_000) }

fn seconds(milliseconds: Int) -> Text { tenths(milliseconds, 1000) }

// Returns amount / unit with one decimal place.
fn tenths(amount: i128, unit: i128) -> Text {
  require amount >= 0 and unit > 0

  rounded = (amount * 20 + unit) / (unit * 2)
  "{rounded / 10}.{rounded % 10}"
}
