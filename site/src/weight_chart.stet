// How far each of an attempt's weights falls above or below its range.
import ../../src/marked_sheet { MarkedSale }
import ./charts { Chart, ErrorBars }
import ./money { dollars }

pub view WeightChart(sales: List<MarkedSale>) {
  live distances = sales.filter_map(it => it.weighting?.error().abs())

  <Chart class="weight-chart" heading="Each weight" bar_lengths={@distances}>
    view rows(longest) {
      for marked in sales key marked.sale.id {
        weighting = marked.weighting else continue
        error = weighting.error()
        <div class="chart-row">
          <div class="facts">
            <p>
              {marked.sale.address} <small>"Adjusted to {dollars(marked.marking.value)}"</small>
            </p>
            <p class="entered">
              <strong>"{weighting.weight}%"</strong>
              <small>"Range {weighting.range.low}% to {weighting.range.high}%"</small>
            </p>
          </div>
          <ErrorBars low={max(0, -error)} high={max(0, error)} longest={longest} unit={:points}/>
        </div>
      }
    }
  </Chart>
}
