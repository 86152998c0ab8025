import ../samples/invented { invent_bill }

expect Layout(Map()) == Layout {}

// Whether ribbons, given by their top edges and amounts, exactly cover one side of a node.
fn is_covered(layout: Layout, node: Node, edges: [(F64, Int)]) -> Bool {
  var cents = 0
  for (top, amount) in edges {
    if (top - node.top - layout.thickness(cents)).abs() > 0.001 { return false }
    cents += amount
  }

  cents == node.cents
}

test "every column has the whole amount, nothing overlaps, and ribbons fill their nodes" {
  books = Ledger(invent_bill(1))
  for filters in [Filter {}] + Dimension.payer.facets().map(it => Filter.only(it)) {
    layout = Layout(courses_in(books, :month(5), filters))
    for column in 0..4 {
      stack = layout.nodes.filter(node => node.column == column)
      expect stack.sum(node => node.cents) == books.breakdown(:month(5), filters).total()
      var bottom = 0.0
      for node in stack {
        expect node.top > bottom
        bottom = node.top + layout.thickness(node.cents)
      }

      expect bottom < chart_height
    }

    for node in layout.nodes {
      leaving = layout.ribbons.filter(it => it.link.from == node.facet)
      arriving = layout.ribbons.filter(it => it.link.to == node.facet)
      expect node.column == 3 or is_covered(layout, node, leaving.map(it => (it.start, it.cents)))
      expect node.column == 0 or is_covered(layout, node, arriving.map(it => (it.end, it.cents)))
    }
  }
}
