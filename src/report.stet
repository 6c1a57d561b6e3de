// The comparison in words, as the command prints it.
import printf
import unicode
import ./clock
import ./comparison { Comparison, Outcome, Row }
import ./hotel { Hotel, Split }
import ./journey { Journey }
import ./load { Load }
import ./passing { Reason }

pub fn text(comparison: Comparison) -> Text {
  var lines = List<Text>()
  lines.push("{comparison.hotel.name}: {overview(comparison)}")
  if porters_overview(comparison.hotel) is some(line) { lines.push(line) }
  lines.push("")
  for line in wait_table(comparison).lines() { lines.push(line) }
  lines.push("")
  lines.push("Who waited longest")
  for outcome in comparison.outcomes { lines.push("  {longest_wait(comparison, outcome)}") }

  if not comparison.guests.splits.is_empty() {
    lines.push("")
    lines.push("Parties too large for any car")
    for split in comparison.guests.splits { lines.push("  {describe_split(split)}") }
  }

  lines.map(line => "{printf.replace_control_chars(line)}\n").join("")
}

pub fn overview(comparison: Comparison) -> Text {
  groups = comparison.guests.groups
  everyone = Load {
    guests: groups.sum(group => group.load.guests),
    bags: groups.sum(group => group.load.bags),
  }

  cars = comparison.hotel.cars.size.with_noun("car", "cars")
  "{comparison.hotel.floors} floors, {cars}, {describe_load(everyone)}"
}

// Returns none if no bag is checked.
pub fn porters_overview(hotel: Hotel) -> Text? {
  if hotel.checked.is_empty() { return none }
  porters = hotel.porter_count().with_noun("porter", "porters")
  bags = hotel.checked.size.with_noun("checked bag", "checked bags")
  "{porters}, {bags}, {hotel.service_cars.size.with_noun("service car", "service cars")}"
}

fn wait_table(comparison: Comparison) -> Text {
  var header: List<Text> = [""]
  for outcome in comparison.outcomes { header.push(outcome.run.rule.title) }

  var rows = [header] + comparison.time_rows().map(row => cells(row))
  for section in [comparison.passing_rows(), comparison.bag_rows()] {
    if not section.is_empty() { rows.push([]) }
    for row in section { rows.push(cells(row)) }
  }

  unicode.format_table(
    rows,
    [unicode.Align.left] + List.filled(comparison.outcomes.size, unicode.Align.right),
  )
}

fn cells(row: Row) -> List<Text> {
  label = if row.reason is none { row.label } else { "  {row.label}" }
  [label] + row.cells.map(cell => cell.text)
}

fn longest_wait(comparison: Comparison, outcome: Outcome) -> Text {
  worst = outcome.journeys.max_by(journey => journey.wait()) else panic("a comparison has guests")
  "{outcome.run.rule.title}: {describe_journey(comparison.guests.names[worst.group.id], worst)}"
}

pub fn describe_journey(name: Str, journey: Journey) -> Text {
  group = journey.group
  reasons = Reason.all
    .filter(reason => journey.times_passed(reason) > 0)
    .map(reason => "{reason.label} ({journey.times_passed(reason)})")
  passes = if reasons.is_empty() { "Never passed by" } else { "Passed by: {reasons.join(", ")}" }
  "{name} ({describe_load(group.load)}), from floor {group.from} to {group.to}, waited {clock.show(journey.wait())}. {passes}."
}

pub fn describe_split(split: Split) -> Text {
  party = split.party
  sizes = split.loads.map(load => "{load.guests}").join(" + ")
  "{party.name} ({describe_load(party.load)}) would need {party.load.spaces()} spaces, and had to split into {sizes}."
}

fn describe_load(load: Load) -> Text {
  guests = load.guests.with_noun("guest", "guests")
  if load.bags == 0 { guests } else { "{guests} with {load.bags.with_noun("bag", "bags")}" }
}
