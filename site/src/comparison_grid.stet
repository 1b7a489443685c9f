// The appraiser's grid, with the market notes beside it. It has a column for the practice house and
// one for each sale, so the Tab key works down one sale at a time. On a phone the sales stack up.
import ../../share/sheet { Difference, Feature, Sale, Sheet }
import ./layout { Paragraphs }
import ./money { dollars }

// `adjustment` is drawn at each difference, and is given words for where that is. `totals` is drawn
// at the foot of each sale.
pub view ComparisonGrid(sheet: Sheet, adjustment: view(Difference, Text), totals: view(Sale)) {
  <div
    class="desk"
    class.roomy={sheet.sales.size <= 3 and not sheet.notes.is_blank()}
    class.crowded={sheet.sales.size >= 5}
  >
    if not sheet.notes.is_blank() {
      <aside class="note"><h2>"Market notes"</h2><Paragraphs text={sheet.notes}/></aside>
    }
    <div class="grid" style.grid-template-rows="repeat({sheet.features.size + 2}, auto)">
      <div class="column house" role="group" aria-label="Practice house">
        <div class="heading"><small>"Practice house"</small><strong>{sheet.address}</strong></div>
        for feature in sheet.features {
          <div class="cell"><span><small>{feature.name}</small>{feature.detail}</span></div>
        }
        <div class="foot"></div>
      </div>
      for position, sale in sheet.sales {
        <div class="column" role="group" aria-label="{sale.address}">
          <div class="heading">
            <small>"Sale {position + 1}"</small>
            <strong>{sale.address}</strong>
            <span>"Sold for {dollars(sale.price)}"</span>
          </div>
          for feature in sheet.features {
            <Cell
              sale={sale}
              feature={feature}
              found={sheet.difference(sale.id, feature.id)}
              adjustment={adjustment}
            />
          }
          <dl class="foot totals">totals(sale)</dl>
        </div>
      }
    </div>
  </div>
}

view Cell(sale: Sale, feature: Feature, found: Difference?, adjustment: view(Difference, Text)) {
  if found is some(difference) {
    <div class="cell differs">
      <span>
        <small class="phone-label">"{feature.name} (the house: {feature.detail})"</small>
        {difference.detail}
      </span>
      adjustment(difference, "{feature.name} at {sale.address}")
    </div>
  } else {
    <div class="cell same">"Same"</div>
  }
}
