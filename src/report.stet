// Writes a shortlist for the builder to read.
import unicode
import ./drift
import ./numeral { Numeral }
import ./recheck { Survivor }
import ./shortlist { Shortlist }
import ./target { Target }
import ./train { Direction, Train }

table turning(direction: Direction) -> Str {
  :same     => "the same way round"
  :opposite => "the opposite way round"
}

pub fn report(list: Shortlist) -> Text {
  target = list.request.target
  var text = "Target: {target.ratio} turns of the planet for each turn of the shaft, "
  text.add("{turning(list.request.direction)}.\n")

  for entry in list.entries {
    period = Numeral.round(target.shaft.over(entry.ratio), 12, :half_even).text()
    text.add("\n{entry.train.wheel_count()} wheels: {verdict(entry, target)}\n")
    text.add("  ratio {entry.ratio}, period about {period} days\n")
    for line in meshes(entry.train).lines() { text.add("  {line}\n") }
  }

  text
    + "\nWheels on the same arbor turn together. Drift is measured against the periods as entered.\n"
}

fn verdict(entry: Survivor, target: Target) -> Text {
  span = drift.time_per_degree(target, entry.ratio) else return "exact, never drifts"
  way = if entry.ratio.compare(target.ratio) > 0 { "gains" } else { "loses" }
  "{way} 1° in {span.text()}"
}

// One line for each pair of wheels that touch, from the shaft to the planet.
fn meshes(layout: Train) -> Text {
  var rows = List<List<Text>>()
  for at, stage in layout.stages {
    is_last = at == layout.stages.size - 1
    driver_place = if at == 0 { "on the shaft" } else { arbor(at - 1) }
    driven_place = if is_last { "on the planet" } else { arbor(at) }

    if is_last and layout.idler is some(idler) {
      rows.push(["{stage.driver}", driver_place, "drives", "{idler}", "(idler)"])
      rows.push(["{idler}", "(idler)", "drives", "{stage.driven}", driven_place])
    } else {
      rows.push(["{stage.driver}", driver_place, "drives", "{stage.driven}", driven_place])
    }
  }

  unicode.format_table(rows, [:right, :left, :left, :right, :left])
}

fn arbor(index: Int) -> Text { "on arbor {Char(u8('A' + index))}" }
