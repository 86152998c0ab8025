import router
import ./answer { Answer }
import ./rules/adoption { Standing, allowed, standing, with_adoptions }
import ./rules/calendar { Period }
import ./rules/change { explain, explain_to_team }
import ./rules/company { Team }
import ./rules/comparison { Periods }
import ./rules/estimate { without_outages }
import ./rules/filter { Facet, Filter }
import ./rules/ledger { Ledger }
import ./samples/invented { invent_bill }
import ./samples/round_numbers { round_numbers_bill }
import ./selection { Sample, Seed, Selection }

live asked = Selection.read(name => router.query(name))
live chosen = Selection { ..@asked, adoptions: @adoptions }

pub live sample = @asked.sample
pub live period = @asked.period
pub live filters = @asked.filter
pub live adoptions = allowed(@unadopted, @asked.adoptions)

live unadopted = Ledger(match @sample {
  :invented(seed) => invent_bill(seed)
  :round_numbers => round_numbers_bill()
})

// The ledger depends on the sample and the adoptions alone, so no filter can change what anyone is
// charged.
pub live books = if @adoptions.size == 0 {
  @unadopted
} else {
  Ledger(with_adoptions(@unadopted.bill, @adoptions))
}

// This is private, so that nothing but the explanation can show it.
live estimate = Ledger(without_outages(@books.bill))

live explanation = Periods.ending_with(@period).map(periods => if @filters.team() is none {
  explain(@books, periods, @filters)
} else {
  explain_to_team(@books, @estimate, periods, @filters)
})

pub live answer = @explanation.map(found => Answer(found, @books, @filters))

pub fn show_period(next: Period) { go_to(Selection { ..@chosen, period: next }) }

pub fn show_filter(next: Filter) { go_to(Selection { ..@chosen, filter: next }) }

pub fn toggle(facet: Facet) { show_filter(@filters.toggling(facet)) }

pub fn clear_filters() {
  go_to(Selection { ..@chosen, period: @period.main_month(), filter: Filter {} })
}

pub fn standing_of(item: Str) -> Standing { standing(@unadopted, item) }

pub fn adopt(item: Str, team: Team) {
  var next = copy @chosen
  next.adoptions[item] = team
  go_to(next)
}

pub fn undo_adoption(item: Str) {
  var next = copy @chosen
  next.adoptions.retain((other, _) => other != item)
  go_to(next)
}

pub fn show_sample(next: Sample) { go_to(Selection { sample: next }) }

pub fn invent_another() {
  seed = if @sample is :invented(current) { Seed.of(current + 1) else 1 } else { 1 }
  show_sample(:invented(seed))
}

fn go_to(next: Selection) {
  if next == @chosen { return }
  router.step(Href.on_this_site("/?{next.query()}") else panic("that path is on this site"))
}
