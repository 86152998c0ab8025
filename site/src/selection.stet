// What the person is looking at. It's kept in the address, so Back and a shared link both work.
import url
import ./rules/adoption { Adoptions }
import ./rules/calendar { Month, Period, Week }
import ./rules/company { Team }
import ./rules/filter { Dimension, Facet, Filter }

pub type Seed = Int where 1 <= it <= 9999
pub type Sample = invented(Seed) | round_numbers

pub data Selection {
  sample: Sample = :invented(1),
  period: Period = :month(5),
  filter: Filter = Filter {},
  adoptions: Adoptions = Map(),
}

// Whatever can't be understood is left at its default, since anyone can edit an address.
pub fn Selection.read(parameter: fn(Str) -> Text?) -> Selection {
  usual = Selection {}
  Selection {
    sample: read_sample(parameter("bill") else "") else usual.sample,
    period: read_period(parameter("period") else "") else usual.period,
    filter: Filter {
      facets: Dimension.all.filter_map(it => read_facet(it, parameter(it.name) else "")),
    },
    adoptions: read_adoptions(parameter("adopt") else ""),
  }
}

pub fn Selection.query(self) -> Text {
  sample = match @sample {
    :invented(seed) => "{seed}"
    :round_numbers => "round"
  }

  period = match @period {
    :month(number) => "month-{number}"
    :week(number) => "week-{number}"
  }

  facets = @filter.facets.map(facet => "&{facet.dimension().name}={slug(facet)}")
  var query = "bill={sample}&period={period}{facets.join("")}"
  if @adoptions.size > 0 {
    url.add_param(
      edit query,
      "adopt",
      @adoptions.map((item, team) => "{item}:{team.name}").join(","),
    )
  }

  query
}

fn read_sample(text: Str) -> Sample? {
  if text == "round" { :round_numbers } else { :invented(try Seed.of(try text.to_int())) }
}

fn read_period(text: Str) -> Period? {
  match text.cut('-') {
    ("month", some(number)) => :month(try Month.of(try number.to_int()))
    ("week", some(number)) => :week(try Week.of(try number.to_int()))
    else => none
  }
}

fn read_facet(dimension: Dimension, text: Str) -> Facet? {
  dimension.facets().first_where(facet => slug(facet) == text)
}

// Reads a list such as "Forgotten disks:search,Nameless servers:media".
fn read_adoptions(text: Str) -> Adoptions {
  var adoptions: Adoptions = Map()
  for pair in text.split(',') {
    (item, some(name)) = pair.cut(':') else continue
    team = Team.from_name(name) else continue
    adoptions[item] = team
  }

  adoptions
}

fn slug(facet: Facet) -> Text { facet.label().lower_ascii().replace(" ", "-") }
