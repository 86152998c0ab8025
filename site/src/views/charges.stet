import browser
import fields
import icons { Icon }
import extra/data_table
import ../rules/breakdown { Breakdown }
import ../rules/tracing { LineItem, line_items, shares_as_csv }
import ../state
import ../wording { dollars, percent, subject }
import ./bars { StackedBar }
import ./trace_sheet { open_trace }

data Figures { billed: Text, fraction: Text, share: Text }

// The table sorts by the amounts in cents, and searches `figures`, which has them as they're drawn.
data ChargeRow {
  item: Text,
  service: Text,
  owner: Text,
  billed: Int,
  share: Int,
  parts: Breakdown,
  figures: Figures,
}

pub ChargeRow is fields.Fields

pub view Charges() {
  live rows = line_items(state.books, state.period, state.filters).map(as_row)
  live scale = @rows.map(row => row.share).max() else 0
  live columns = [
    data_table.column("item", "Charge", also_shows: [
      "figures.billed", "figures.fraction", "figures.share",
    ]),
    data_table.column("service", "Service"),
    data_table.column("owner", "Owner"),
    data_table.column("billed", "Whole charge", searchable: false),
    data_table.column("fraction", "Part", numeric: true, has_data: false),
    data_table.column("share", "Share", searchable: false),
    data_table.column("bar", "By kind", width: 220, cell_class: "wide-only", has_data: false),
  ]
  live table =
    data_table.table(@rows, row => row.item, @columns, default_sort: "-share", is_paged: false)
  live listed = @table.rows_at(@table.positions)

  <section class="panel charges" id="charges">
    <header>
      <hgroup>
        <h2>"Back to the original charges"</h2>
        <p>
          "{subject(state.filters)} for {state.period.label()}, line by line. Open one to see how it was divided."
        </p>
      </hgroup>
      <div class="row">
        <data_table.Search table={@table}/>
        <button disabled={@rows.is_empty()} on.click={download()}>
          <Icon name={icons.download}/>"Download all as CSV"
        </button>
      </div>
    </header>
    <data_table.Table
      table={@table}
      label="Original charges"
      empty="No charge matches all of these filters."
      style.max-height="42rem"
    >
      view cell(row, field) {
        match field {
          "item" => <button
            class="link row-link"
            aria-label="Trace {row.item}"
            on.click={open_trace(row.item)}
          >
            {row.item}
          </button>
          "billed" => "{row.figures.billed}"
          "fraction" => "{row.figures.fraction}"
          "share" => <b>{row.figures.share}</b>
          "bar" => <StackedBar amount={row.parts} scale={@scale}/>
          else => "{@table.cell_text(row, field)}"
        }
      }
    </data_table.Table>
    <p class="listed">
      "{@listed.size.with_noun("line", "lines")}, with shares of "
      <b>{dollars(@listed.sum(row => row.share))}</b>
    </p>
  </section>
}

fn as_row(line: LineItem) -> ChargeRow {
  share = line.part.total()
  ChargeRow {
    item: line.first.origin.item,
    service: line.first.origin.service.label,
    owner: line.first.owner?.label() else "No owner",
    billed: line.billed,
    share,
    parts: line.part,
    figures: Figures {
      billed: dollars(line.billed),
      fraction: percent(share, line.billed),
      share: dollars(share),
    },
  }
}

fn download() {
  Files.download(
    File([shares_as_csv(state.books, state.period, state.filters)], "cloud-bill-shares.csv")
  )
}
