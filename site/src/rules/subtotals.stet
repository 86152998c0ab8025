// Says whose doing a team's change was, in four subtotals that add up to it.
import ./change { Explanation }
import ./driver { Driver }

pub data Subtotals { own_spending: Int, platform_prices: Int, meter_outages: Int, calendar: Int }

// Only a team's explanation has subtotals.
pub fn Subtotals.of(found: Explanation) -> Subtotals? {
  claim (result is none) == (found.outages is none)
  claim if result is some(sums) {
    sums.own_spending + sums.platform_prices + sums.meter_outages + sums.calendar == found.total()
      and sums.meter_outages == found.outages?.cents
      and sums.calendar == found.calendar.cents
  }

  Subtotals {
    own_spending: found.drivers.sum(own_spending),
    platform_prices: found.drivers.sum(platform_price),
    meter_outages: (try found.outages).cents,
    calendar: found.calendar.cents,
  }
}

fn own_spending(driver: Driver) -> Int {
  match driver.parts {
    :usage(own_use, _, _) => own_use
    :hours(drawn, idle) => drawn + idle
    :whole => if driver.cause is :left_idle(_) { 0 } else { driver.change.cents }
  }
}

// A team's own idle hours are part of its plan, so any others were passed on by a platform.
fn platform_price(driver: Driver) -> Int {
  match driver.parts {
    :usage(_, price, _) => price
    :hours(_, _) => 0
    :whole => if driver.cause is :left_idle(_) { driver.change.cents } else { 0 }
  }
}
