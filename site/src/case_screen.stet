// A supervisor's screen for one case.
import locale
import widgets/tabs
import ../../share/believable_values { Span, believable, plain_span }
import ../../share/sheet { Sheet }
import ../../src/people
import ../../src/reuse { SharedRanges }
import ../../src/review { Overview }
import ./badges { Deadline, StatusBadge }
import ./case_actions { CaseActions }
import ./class_results { ClassResults }
import ./comparison_grid { ComparisonGrid }
import ./download_button { DownloadButton }
import ./layout { Shell }
import ./money { dollars, range_text }

table Part | label: Str {
  results  | "Results"
  ranges   | "Case and ranges"
}

view CaseScreen(id: Text, edit part: Part = :results) at "/cases/{id}" in Shell {
  live overview = await Server.review.overview(id)
  live results = await Server.review.results(id)
  live everyone = await Server.people.list()

  <title>{@overview.sheet.title}</title>
  <header>
    <hgroup>
      <h1>{@overview.sheet.title}</h1>
      <p class="row">
        <StatusBadge status={@overview.status}/>
        "·"
        if @overview.status == :draft {
          <span>"Trainees can't see it yet"</span>
        } else {
          <span><Deadline status={@overview.status} deadline={@overview.deadline}/></span>
        }
      </p>
    </hgroup>
    if @overview.status != :draft { <DownloadButton case_id={id} is_for_class={true}/> }
    <CaseActions overview={@overview}/>
  </header>
  if @overview.status == :draft {
    <NewRangesNeeded sheet={@overview.sheet} shared={@overview.shared}/>
    <Ranges overview={@overview}/>
  } else {
    <tabs.Tabs
      id="parts"
      aria-label="Parts of the case"
      items={Part.all}
      selected={@part}
      on.select={@part = value}
    >
      view label(item) { {item.label} }
    </tabs.Tabs>
    <tabs.Panel id="parts" class="stack">
      match @part {
        :results => <ClassResults
          case_id={id}
          sheet={@overview.sheet}
          results={@results}
          everyone={@everyone}
        />
        :ranges => <Ranges overview={@overview}/>
      }
    </tabs.Panel>
  }
}

view NewRangesNeeded(sheet: Sheet, shared: SharedRanges) {
  if shared.titles.is_empty() { return }
  <div class="alert warning">
    <div class="prose">
      <p>
        "This draft can't be published, since it has ranges in common with {shared.titles.size.with_noun("published case", "published cases")}: "
        <strong>{locale.list(shared.titles)}</strong>
        ". A trainee could read them there. These still need a new range:"
      </p>
      <ul>
        for sale in sheet.sales {
          features = sheet.features.filter(feature => {
            sheet.difference(sale.id, feature.id) is some(it) and shared.difference_ids.has(it.id)
          })

          if not features.is_empty() {
            <li>"{locale.list(features.map(it => Text(it.name)))} at {sale.address}"</li>
          }
          if shared.sale_ids.has(sale.id) { <li>"The weight of {sale.address}"</li> }
        }
      </ul>
    </div>
  </div>
}

view Ranges(overview: Overview) {
  if overview.obstacle is some(reason) {
    <p class="alert warning">{reason}</p>
  } else {
    <p>
      "A final value of "
      <strong>
        {span_text(believable(overview.sheet, overview.ranges, overview.weight_ranges))}
      </strong>
      " is believable. A sale or a whole attempt is pointed out if its highs and its lows each add up to {dollars(overview.large_error)} or more."
    </p>
  }
  <ComparisonGrid sheet={overview.sheet}>
    view adjustment(difference, _place) {
      if overview.ranges.get(difference.id) is some(range) {
        <span class="badge success">{range_text(range)}</span>
      } else {
        <span class="badge warning">"No range yet"</span>
      }
    }
    view totals(sale) {
      if overview.obstacle is none {
        <dt>"Adjusted"</dt>
        <dd>{span_text(plain_span([sale], overview.sheet, overview.ranges))}</dd>
      }
      if overview.sheet.asks_for_weights {
        <dt>"Weight"</dt>
        <dd>
          if overview.weight_ranges.get(sale.id) is some(range) {
            <span class="badge success">"{range.low}% to {range.high}%"</span>
          } else {
            <span class="badge warning">"No range yet"</span>
          }
        </dd>
      }
    }
  </ComparisonGrid>
}

fn span_text(span: Span) -> Text { "{dollars(span.lowest)} to {dollars(span.highest)}" }
