// Puts a share's route, and the arithmetic behind it, into words.
import ./rules/bill { Bill, Coverage, Meters, Reading, usage }
import ./rules/company { Platform, Team }
import ./rules/ledger { Entry }
import ./rules/share { Share }
import ./wording { dollars, percent }

pub fn route_label(part: Share) -> Text {
  path = match part.route {
    :direct(_) => "Straight to the team"
    :untagged => "No owner"
    :shared(first, last, _) if first == last => "{first.label}"
    :shared(first, last, _) => "{first.label} → {last.label}"
  }

  if part.is_unused { "{path} (idle hours)" } else { path }
}

// `part` is what took one route from all of the entries together.
pub fn working(part: Share, entries: [Entry], original: Bill) -> Text {
  match part.route {
    :untagged => "There’s nobody to charge"
    :direct(team) => direct_working(part, team, entries)
    :shared(_, last, none) => "Stopped at {last.label} while it recorded no team’s usage"
    :shared(first, last, some(team)) => {
      handed_on = entries.sum(entry => leaving_by(entry, first, last, part.is_unused))

      // Each day is divided by its own readings, so several days have no single fraction.
      if entries is [only] {
        "{dollars(handed_on)} × {usage_fraction(original.meters_on(only.charge.origin.day), last, team)}"
      } else {
        "{percent(part.cents, handed_on)} of the {dollars(handed_on)} that reached teams this way, by {last.unit}"
      }
    }
  }
}

pub fn list_readings(meters: Meters, platform: Platform) -> Text {
  readings = meters.get(platform) else return "nothing was recorded"
  readings.map(reading_label).join(" · ")
}

// The largest draw comes first.
pub fn list_hours(plan: Coverage) -> Text {
  draws = plan.draws.sorted_by(it => -it.units).map(reading_label)
  (draws + ["{plan.idle().with_commas()} idle"]).join(" · ")
}

fn reading_label(reading: Reading) -> Text {
  "{reading.user.label()} {reading.units.with_commas()}"
}

fn direct_working(part: Share, team: Team, entries: [Entry]) -> Text {
  plans = entries.filter_map(entry => entry.charge.coverage)
  if plans.is_empty() { return "Tagged to {team.label}" }
  capacity = plans.sum(plan => plan.capacity).with_commas()
  if part.is_unused {
    return "{plans.sum(plan => plan.idle()).with_commas()} of {capacity} hours went unused"
  }

  draws = plans.flat_map(plan => plan.draws).filter(draw => draw.user == :team(team))
  "Drew {draws.sum(draw => draw.units).with_commas()} of {capacity} hours"
}

fn leaving_by(entry: Entry, first: Platform, last: Platform, is_unused: Bool) -> Int {
  entry.shares.sum(it => match it.route {
    :shared(from, to, some(_)) if from == first and to == last and it.is_unused == is_unused =>
      it.cents
    else => 0
  })
}

fn usage_fraction(meters: Meters, platform: Platform, team: Team) -> Text {
  own = usage(meters, platform, :team(team))
  all = Team.all.sum(it => usage(meters, platform, :team(it)))
  "{own.with_commas()} of the teams’ {all.with_commas()} {platform.unit}"
}
