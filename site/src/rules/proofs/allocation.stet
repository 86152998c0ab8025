part of allocation

proof fn use_is_measured(meters: Meters, first: Platform, last: Platform, team: Team) {
  require total_usage(meters, first) > 0, units_used(meters, last, :team(team)) > 0
  claim is_measured(:shared(first, last, team), meters)
}

// Shares that are all in one passage count toward no other.
proof fn one_passage_only(shares: [Share], passage: Passage) {
  require every share in shares { is_in(share, passage) }
  claim cents_in(shares, passage) == shares.sum(share => share.cents)
  claim every other: Passage { other == passage or has_nothing_in(shares, other) }

  prove every other: Passage {
    if other != passage { has_nothing_in(shares, other) }
  } by {
    nothing_in(shares, other)
  }
}

spec fn has_nothing_in(shares: [Share], passage: Passage) -> Bool {
  cents_in(shares, passage) == 0
    and every team: Team { cents_inherited(shares, passage, team) == 0 }
}

proof fn nothing_in(shares: [Share], passage: Passage) {
  require every share in shares { not is_in(share, passage) }
  claim has_nothing_in(shares, passage)
}

proof fn one_passage_follows_usage(shares: [Share], meters: Meters, passage: Passage) {
  require every share in shares { is_in(share, passage) }
  require every team: Team { pays_by_usage(shares, meters, passage, team, 1) }
  claim follows_usage(shares, meters, 1)

  one_passage_only(shares, passage)
}

proof fn passages_add_up(shares: [Share], more: [Share]) {
  claim every passage: Passage {
    cents_in(shares + more, passage) == cents_in(shares, passage) + cents_in(more, passage)
  }

  claim every passage: Passage {
    every team: Team {
      cents_inherited(shares + more, passage, team)
        == cents_inherited(shares, passage, team) + cents_inherited(more, passage, team)
    }
  }
}

proof fn new_passage_adds_no_slack(
  shares: [Share],
  more: [Share],
  meters: Meters,
  passage: Passage,
) {
  require follows_usage(shares, meters, 1), follows_usage(more, meters, 1)
  require every share in shares { not is_in(share, passage) }
  require every share in more { is_in(share, passage) }
  claim follows_usage(shares + more, meters, 1)

  passages_add_up(shares, more)
  nothing_in(shares, passage)
  one_passage_only(more, passage)
}

proof fn usage_slack_adds_up(shares: [Share], more: [Share], meters: Meters, slack: Int) {
  require follows_usage(shares, meters, slack), follows_usage(more, meters, 1)
  claim follows_usage(shares + more, meters, slack + 1)

  passages_add_up(shares, more)
}
