// How planets are written on the command line.
import ./exact { Period }
import ./plan { max_planets }

pub table Mistake | message: Str {
  needs_keep      | "a name or a second planet asks for a plan, which needs --keep YEARS"
  bad_period      | exact.not_a_period
  too_many        | "a plan has at most 12 planets"
  no_name         | "with --keep, each planet is NAME=DAYS, such as Mars=686.98"
  bad_name        | "a name can't have a control character"
  repeated_name   | "two planets have the same name"
}

// The one planet of a shortlist.
pub fn parse_single(texts: [Text]) -> Period {
  claim if succeeds { texts.size == 1 and result == texts[0] }

  [text] = texts else fail Mistake.needs_keep
  if text.has('=') { fail Mistake.needs_keep }
  Period.of(text) else fail Mistake.bad_period
}

pub data Named { name: Text, period: Period, is_reversed: Bool }

pub spec fn Named.is_written_as(self, text: [u8]) -> Bool {
  text.cut('=') is (name, some(days))
    and name == @name.bytes
    and days == if @is_reversed { ['-'] + @period.bytes } else { @period.bytes }
}

// The planets of a plan, each as in "Mars=686.98" or "Nodes=-6798.38".
pub fn parse_named(texts: [Text]) -> List<Named> {
  claim if succeeds {
    result.size == texts.size and every at, planet in result { planet.is_written_as(texts[at]) }
  }

  if texts.size > max_planets { fail Mistake.too_many }

  var planets = List<Named>()
  for text in texts {
    planet = parse_one(text)
    if planets.any(earlier => earlier.name == planet.name) { fail Mistake.repeated_name }
    planets.push(planet)
  }

  planets
}

fn parse_one(text: Str) -> Named {
  claim if succeeds { result.is_written_as(text) }

  (name, some(days)) = text.cut('=') else fail Mistake.no_name
  if name.is_empty() { fail Mistake.no_name }
  if name.has_controls() { fail Mistake.bad_name }

  period = Period.of(days.strip_prefix("-") else days) else fail Mistake.bad_period
  Named { name, period, is_reversed: days.starts_with("-") }
}

expect parse_named(["Moon's nodes=-6798.38", "-♂=1/2"]) == [
  Named { name: "Moon's nodes", period: "6798.38", is_reversed: true },
  Named { name: "-♂", period: "1/2", is_reversed: false },
]

test "a planet that's badly written is refused" {
  expect parse_named([each("7", "=7", "Mars")]) fails :no_name
  expect parse_named([each("a\tb=7", "a\n=7", "\u{7f}=7", "\u{85}=7")]) fails :bad_name
  expect parse_named([each("a=", "a=-", "a=--7", "a=+7", "a=-0", "a=b=7")]) fails :bad_period
  expect parse_named(["a=7", "b=7", "a=8"]) fails :repeated_name
}

test "a plan may have twelve planets, and no more" {
  texts = List.filled_by(13, at => "P{at}=7")
  expect parse_named(texts[..12]).size == 12
  expect parse_named(texts) fails :too_many
}
