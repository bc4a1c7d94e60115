// Writes a shortlist or a plan for the builder to read, and words what a search fell short of.
import unicode
import ./drawer { Teeth }
import ./drift { Span }
import ./halves { StageCount }
import ./numeral { Numeral }
import ./outcome { Outcome, Stop }
import ./plan { Plan }
import ./rational { whole }
import ./recheck { Request, Survivor }
import ./shortlist { Shortlist }
import ./train { Direction, Train }

table turning(direction: Direction) -> Str {
  :same     => "the same way round"
  :opposite => "the opposite way round"
}

const footnote =
  "\nWheels on the same arbor turn together. Drift is measured against the periods as entered.\n"

pub fn report(list: Shortlist) -> Text {
  // Every train is shown once and in order, and no other is.
  claim result
    == heading(list.request)
      + list.entries.flat_map(entry => paragraph(list.request, entry).bytes)
      + footnote

  var text = heading(list.request)
  for entry in list.entries { text.add(paragraph(list.request, entry)) }
  text + footnote
}

fn heading(request: Request) -> Text {
  "Target: {request.target.ratio} turns of the planet for each turn of the shaft, {turning(request.direction)}.\n"
}

pub fn plan_report(plan: Plan) -> Text {
  // Every planet is shown once and in order, with its own train.
  claim result
    == range_list(0, plan.entries.size).flat_map(at => planet_paragraph(plan, at).bytes)
      + parts_list(plan)
      + footnote

  var text = ""
  for at in 0..plan.entries.size { text.add(planet_paragraph(plan, at)) }
  text + parts_list(plan) + footnote
}

fn planet_paragraph(plan: Plan, at: Int) -> Text {
  planet = plan.orrery.planets[at]
  train = paragraph(plan.orrery.request_for(planet), plan.entries[at])
  "{planet.name}, {turning(planet.direction)}{train}\n"
}

// Owned wheels of a size are used up before any of that size is cut.
fn parts_list(plan: Plan) -> Text {
  wheels = plan.wheels()
  var taken = List<(Teeth, Int)>(), cut = List<(Teeth, Int)>(), left = List<(Teeth, Int)>()
  for teeth in plan.orrery.drawer.sizes() {
    needed = wheels.count(wheel => wheel == teeth)
    held = plan.orrery.drawer.owned.get(teeth) else 0
    from_drawer = min(needed, held)
    taken.push((teeth, from_drawer))
    cut.push((teeth, needed - from_drawer))
    left.push((teeth, held - from_drawer))
  }

  """
    Wheels in all: {wheels.size}
    From the drawer: {wheel_list(taken)}
    To cut: {wheel_list(cut)}
    Left in the drawer: {wheel_list(left)}

    """
}

fn wheel_list(counts: [(Teeth, Int)]) -> Text {
  entries = counts
    .filter(((_, count)) => count > 0)
    .map(((teeth, count)) => if count == 1 { "{teeth}" } else { "{teeth}x{count}" })
  if entries.is_empty() { "none" } else { entries.join(",") }
}

fn paragraph(request: Request, entry: Survivor) -> Text {
  proved require request.is_met_by(entry)
  claim result.starts_with(
    "\n{entry.train.wheel_count()} wheels: {verdict(request, entry)}\n  ratio {entry.ratio},"
  )

  period = Numeral.round(request.target.shaft.over(entry.ratio), 12, :half_even).text()
  var text = "\n{entry.train.wheel_count()} wheels: {verdict(request, entry)}\n"
  text.add("  ratio {entry.ratio}, period about {period} days\n")
  for line in meshes(entry.train).lines() { text.add("  {line}\n") }
  text
}

fn verdict(request: Request, entry: Survivor) -> Text {
  proved require request.is_met_by(entry)
  spec ratio = entry.train.true_ratio()
  spec wanted = request.target.ratio.value()
  claim (result == "exact, never drifts") == ratio.equals(wanted)

  // With those wheels, the planet keeps its place for as long as the builder is told.
  claim ratio.equals(wanted) or any span: Span {
    result == "{if wanted.is_below(ratio) { "gains" } else { "loses" }} 1° in {span.text()}"
      and drift.degrees_off(request.target, ratio, span.days()).is_just_under(whole(1))
  }

  span = drift.time_per_degree(request.target, entry.ratio) else return "exact, never drifts"
  proof drift.equal_ratios_drift_alike(request.target, entry.ratio.value(), ratio, span.days())
  way = if entry.ratio.compare(request.target.ratio) > 0 { "gains" } else { "loses" }
  "{way} 1° in {span.text()}"
}

// One line for each pair of wheels that touch, from the shaft to the planet.
fn meshes(layout: Train) -> Text {
  var rows = List<List<Text>>()
  for at, stage in layout.stages {
    is_last = at == layout.stages.size - 1
    driver_place = if at == 0 { "on the shaft" } else { arbor(at - 1) }
    driven_place = if is_last { "on the planet" } else { arbor(at) }

    if is_last and layout.idler is some(idler) {
      rows.push(["{stage.driver}", driver_place, "drives", "{idler}", "(idler)"])
      rows.push(["{idler}", "(idler)", "drives", "{stage.driven}", driven_place])
    } else {
      rows.push(["{stage.driver}", driver_place, "drives", "{stage.driven}", driven_place])
    }
  }

  unicode.format_table(rows, [:right, :left, :left, :right, :left])
}

fn arbor(index: Int) -> Text { "on arbor {Char(u8('A' + index))}" }

// ## What a search fell short of

pub const why_no_train =
  "too few wheels: a train takes two, and an idler too unless you ask for --opposite"

pub fn shortlist_stopped_early(stage_count: StageCount) -> Text {
  "Trains of {stage_count} or more stages weren't searched, as there are too many. List fewer sizes to reach them."
}

pub const plan_stopped_early = "The search stopped early, so a better plan may exist."

// For an outcome that has no trains.
pub fn why_no_plan(outcome: Outcome) -> Text {
  hopeless = "no train qualifies, even with the drawer to itself, for {outcome.hopeless.join(", ")}"
  match (outcome.stop, outcome.hopeless.is_empty()) {
    (none, true) => "no plan: there are too few wheels to share"
    (none, false) => "no plan: {hopeless}"
    (some(stop), true) => "the search stopped early, before it found a plan: {advice(stop)}"
    (some(stop), false) => "the search stopped early, but {hopeless}: {advice(stop)}"
  }
}

fn advice(stop: Stop) -> Text {
  match stop {
    :too_many_halves => "list fewer sizes"
    :too_large => "try a shorter --keep, fewer planets or more wheels to cut"
    :both => "{advice(:too_many_halves)}, or {advice(:too_large)}"
  }
}

// Returns none unless a size was chosen, and one of these trains has an idler of another.
pub fn idler_warning(trains: [Train], chosen: Teeth?) -> Text? {
  teeth = try chosen
  others = trains.count(shown => shown.idler is some(idler) and idler != teeth)
  if others == 0 { return none }

  kept = others.with_noun("train keeps its usual idler", "trains keep their usual idlers")
  "--idler {teeth}: {kept}, as you can't cut that size and have too few to spare"
}
