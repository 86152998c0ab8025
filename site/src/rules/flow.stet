// Lays out the flow chart. Money goes from a service, to whoever it was billed to, to the platform
// that handed it on, to its payer.
import ./calendar { Period }
import ./filter { Dimension, Facet, Filter }
import ./ledger { Ledger }
import ./share { Kind }

pub const chart_height = 660.0
pub const columns: List<Dimension> = [:service, :intake, :outlet, :payer]

const label_height = 32.0
const least_gap = 14.0

// A way across the chart, with a stop in each column.
pub data Course { stops: List<Facet>, kind: Kind }

// A step from one column to the next.
pub data Link { from: Facet, to: Facet, kind: Kind }

pub data Node { key facet: Facet, column: Int, cents: Int, top: F64 }
pub data Ribbon { key link: Link, column: Int, cents: Int, start: F64, end: F64 }
pub data Layout { nodes: List<Node> = [], ribbons: List<Ribbon> = [], pixels_per_cent: F64 = 0.0 }

pub fn courses_in(books: Ledger, period: Period, filters: Filter) -> Map<Course, Int> {
  books.totals_by(period, filters, it => Course {
    stops: columns.map(column => column.facet_of(it)),
    kind: it.kind(),
  })
}

// Returns what each link carries, or just the part of that which passes a given stop.
pub fn link_totals(courses: Map<Course, Int>, passing: Facet? = none) -> Map<Link, Int> {
  var totals = Map<Link, Int>()
  for course, cents in courses {
    if passing is some(stop) and not course.stops.has(stop) { continue }
    for at in 1..course.stops.size {
      link = Link { from: course.stops[at - 1], to: course.stops[at], kind: course.kind }
      totals.get_or_insert(link, 0) += cents
    }
  }

  totals
}

pub fn Layout.new(courses: Map<Course, Int>) -> Layout {
  if courses.values().sum() == 0 { return Layout {} }
  var stacks = List.filled_by(columns.size, column => unplaced_nodes(courses, column))
  var layout = Layout { pixels_per_cent: 0.7 * chart_height / F64(courses.values().sum()) }

  // A thin node still needs room for its label, so shrink the rest until every column fits.
  while stacks.any(stack => layout.gap(stack) < least_gap) { layout.pixels_per_cent *= 0.98 }
  for edit stack in stacks { layout.place(edit stack) }

  links = link_totals(courses)
  for at in 1..stacks.size { layout.connect(stacks[at - 1], stacks[at], links) }
  layout
}

pub fn Layout.thickness(self, cents: Int) -> F64 { F64(cents) * @pixels_per_cent }

fn unplaced_nodes(courses: Map<Course, Int>, column: Int) -> List<Node> {
  var totals = Map<Facet, Int>()
  for course, cents in courses { totals.get_or_insert(course.stops[column], 0) += cents }
  columns[column].facets()
    .filter_map(facet => Node { facet, column, cents: try totals.get(facet), top: 0.0 })
}

fn Layout.room_for(self, node: Node) -> F64 { max(label_height, @thickness(node.cents)) }

fn Layout.gap(self, stack: [Node]) -> F64 {
  (chart_height - stack.sum(node => @room_for(node))) / F64(stack.size)
}

fn Layout.place(edit self, edit stack: List<Node>) {
  gap = @gap(stack)
  var top = gap / 2.0
  for edit node in stack {
    node.top = top + (@room_for(node) - @thickness(node.cents)) / 2.0
    top += @room_for(node) + gap
    @nodes.push(node)
  }
}

// Ribbons leave and arrive in the order of the nodes at their other ends, so that few of them
// cross.
fn Layout.connect(edit self, sources: [Node], targets: [Node], links: Map<Link, Int>) {
  var ends = targets.map(node => node.top)
  for source in sources {
    var start = source.top
    for at, target in targets {
      for kind in Kind.all {
        link = Link { from: source.facet, to: target.facet, kind }
        cents = links.get(link) else continue
        @ribbons.push(Ribbon { link, column: source.column, cents, start, end: ends[at] })
        start += @thickness(cents)
        ends[at] += @thickness(cents)
      }
    }
  }
}
