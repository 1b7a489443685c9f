// How far each of an attempt's weights falls above or below its range.
import ../../src/marked_sheet { MarkedSale }
import ./charts { AxisLabels, ErrorBars }
import ./money { dollars }

pub view WeightChart(sales: List<MarkedSale>) {
  live longest = sales.filter_map(it => it.weighting?.error().abs()).max() else 0

  <div class="card weight-chart">
    <div class="chart-row"><h2>"Each weight"</h2><AxisLabels/></div>
    <div class="chart-group"></div>
    for marked in sales key marked.sale.id {
      weighting = marked.weighting else continue
      error = weighting.error()
      <div class="chart-row">
        <div class="facts">
          <p>{marked.sale.address} <small>"Adjusted to {dollars(marked.marking.value)}"</small></p>
          <p class="entered">
            <strong>"{weighting.weight}%"</strong>
            <small>"Range {weighting.range.low}% to {weighting.range.high}%"</small>
          </p>
        </div>
        <ErrorBars low={max(0, -error)} high={max(0, error)} longest={@longest} unit={:points}/>
      </div>
    }
  </div>
}
