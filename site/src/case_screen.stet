// A supervisor's screen for one case.
import locale
import widgets/tabs
import ../../share/marking { indicated_value }
import ../../share/sheet { Sale, Sheet }
import ../../share/weights { least_value, most_value }
import ../../src/people
import ../../src/reuse { SharedRanges }
import ../../src/review { Overview }
import ./badges { Deadline, StatusBadge }
import ./case_actions { CaseActions }
import ./class_results { ClassResults }
import ./comparison_grid { ComparisonGrid }
import ./download_button { DownloadButton }
import ./layout { Shell }
import ./money { dollars, range_text }

table Part | label: Str {
  results  | "Results"
  ranges   | "Case and ranges"
}

view CaseScreen(id: Text, edit part: Part = :results) at "/cases/{id}" in Shell {
  live overview = await Server.review.overview(id)
  live results = await Server.review.results(id)
  live everyone = await Server.people.list()

  <title>{@overview.sheet.title}</title>
  <header>
    <hgroup>
      <h1>{@overview.sheet.title}</h1>
      <p class="row">
        <StatusBadge status={@overview.status}/>
        "·"
        if @overview.status == :draft {
          <span>"Trainees can't see it yet"</span>
        } else {
          <span><Deadline status={@overview.status} deadline={@overview.deadline}/></span>
        }
      </p>
    </hgroup>
    if @overview.status != :draft { <DownloadButton case_id={id} is_for_class={true}/> }
    <CaseActions overview={@overview}/>
  </header>
  if @overview.status == :draft {
    <NewRangesNeeded sheet={@overview.sheet} shared={@overview.shared}/>
    <Ranges overview={@overview}/>
  } else {
    <tabs.Tabs
      id="parts"
      aria-label="Parts of the case"
      items={Part.all}
      selected={@part}
      on.select={@part = value}
    >
      view label(item) { {item.label} }
    </tabs.Tabs>
    <tabs.Panel id="parts" class="stack">
      match @part {
        :results => <ClassResults
          case_id={id}
          sheet={@overview.sheet}
          results={@results}
          everyone={@everyone}
        />
        :ranges => <Ranges overview={@overview}/>
      }
    </tabs.Panel>
  }
}

view NewRangesNeeded(sheet: Sheet, shared: SharedRanges) {
  if shared.titles.is_empty() { return }
  <div class="alert warning">
    <div class="prose">
      <p>
        "This draft can't be published, since it has ranges in common with {shared.titles.size.with_noun("published case", "published cases")}: "
        <strong>{locale.list(shared.titles)}</strong>
        ". A trainee could read them there. These still need a new range:"
      </p>
      <ul>
        for sale in sheet.sales {
          features = sheet.features.filter(feature => {
            sheet.difference(sale.id, feature.id) is some(it) and shared.difference_ids.has(it.id)
          })

          if not features.is_empty() {
            <li>"{locale.list(features.map(it => Text(it.name)))} at {sale.address}"</li>
          }
          if shared.sale_ids.has(sale.id) { <li>"The weight of {sale.address}"</li> }
        }
      </ul>
    </div>
  </div>
}

view Ranges(overview: Overview) {
  if overview.obstacle is some(reason) {
    <p class="alert warning">{reason}</p>
  } else {
    <p>
      "A final value of "
      <strong>{span_text(believable(overview))}</strong>
      " is believable. A sale or a whole attempt is pointed out if its highs and its lows each add up to {dollars(overview.large_error)} or more."
    </p>
  }
  <ComparisonGrid sheet={overview.sheet}>
    view adjustment(difference, _place) {
      if overview.ranges.get(difference.id) is some(range) {
        <span class="badge success">{range_text(range)}</span>
      } else {
        <span class="badge warning">"No range yet"</span>
      }
    }
    view totals(sale) {
      if overview.obstacle is none {
        <dt>"Adjusted"</dt>
        <dd>{span_text(plain_span(overview, [sale]))}</dd>
      }
      if overview.sheet.asks_for_weights {
        <dt>"Weight"</dt>
        <dd>
          if overview.weight_ranges.get(sale.id) is some(range) {
            <span class="badge success">"{range.low}% to {range.high}%"</span>
          } else {
            <span class="badge warning">"No range yet"</span>
          }
        </dd>
      }
    }
  </ComparisonGrid>
}

fn span_text(span: (Int, Int)) -> Text { "{dollars(span.0)} to {dollars(span.1)}" }

// The least and the most that a finished case's final value can be, with everything in its range.
fn believable(overview: Overview) -> (Int, Int) {
  sales = overview.sheet.sales
  if not overview.sheet.asks_for_weights { return plain_span(overview, sales) }
  spans = sales.map(sale => plain_span(overview, [sale]))
  ranges = sales.filter_map(sale => copy overview.weight_ranges.get(sale.id))
  (least_value(spans.map(it => it.0), ranges), most_value(spans.map(it => it.1), ranges))
}

// The same for the plain average of these sales.
fn plain_span(overview: Overview, sales: [Sale]) -> (Int, Int) {
  prices = sales.map(sale => sale.price)
  ranges = overview.sheet.differences
    .filter(difference => sales.any(sale => sale.id == difference.sale_id))
    .filter_map(difference => copy overview.ranges.get(difference.id))
  lowest = indicated_value(prices, ranges.sum(range => Int(range.low)))
  highest = indicated_value(prices, ranges.sum(range => Int(range.high)))
  (lowest, highest)
}
