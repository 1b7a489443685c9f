// How far each of an attempt's adjustments falls above or below its range.
import ../../share/marking { Adjustment }
import ../../src/marked_sheet { Line, MarkedSale }
import ./charts { Chart, ErrorBars }
import ./gross_and_net { GrossAndNet }
import ./money { dollars, range_text, signed }

pub view ErrorChart(sales: List<MarkedSale>) {
  live distances = sales.flat_map(it => it.lines.map(line => line.adjustment.error().abs()))

  <Chart class="error-chart" heading="Each adjustment" bar_lengths={@distances} has_groups={true}>
    view rows(longest) {
      for marked in sales key marked.sale.id {
        <div class="chart-group">
          <h3>{marked.sale.address}</h3>
          <p class="muted">
            "Sold for {dollars(marked.sale.price)}, adjusted to {dollars(marked.marking.value)}"
          </p>
          <dl class="gross-and-net">
            <GrossAndNet
              sale={marked.sale}
              amounts={marked.lines.map(line => Int(line.adjustment.amount))}
            />
          </dl>
          if marked.marking.cancels {
            <span class="badge danger">"Large errors cancel in this sale"</span>
          }
        </div>
        for line in marked.lines { <ErrorRow line={line} longest={longest}/> }
      }
    }
  </Chart>
}

view ErrorRow(line: Line, longest: Int) {
  live error = line.adjustment.error()

  <div class="chart-row">
    <div class="facts">
      <p>{line.feature.name} <small>"{line.detail} → {line.feature.detail}"</small></p>
      <p class="entered">
        if is_backward(line.adjustment) { <span class="badge warning">"Wrong direction"</span> }
        <strong>{signed(line.adjustment.amount)}</strong>
        <small>"Range {range_text(line.adjustment.range)}"</small>
      </p>
    </div>
    <ErrorBars low={max(0, -@error)} high={max(0, @error)} longest={longest}/>
  </div>
}

// Adding where one should subtract is the beginner's usual mistake.
fn is_backward(adjustment: Adjustment) -> Bool {
  Adjustment { amount, range } = adjustment
  (amount > 0 and range.high < 0) or (amount < 0 and range.low > 0)
}
