// A worksheet's fields for amounts and weights, with each sale's totals.
import editing { Draft }
import ../../share/running_value { amounts_of }
import ../../share/sheet { Sale, Sheet }
import ../../src/worksheet { Worksheet }
import ./comparison_grid { ComparisonGrid }
import ./gross_and_net { GrossAndNet }
import ./money { AmountInput, dollars }
import ./weight_input { WeightInput }

// `amounts` has those in the draft that can be read, by the id of each difference.
pub view WorksheetGrid(sheet: Sheet, edit draft: Draft<Worksheet>, amounts: Map<Int, Int>) {
  <ComparisonGrid sheet={sheet}>
    view adjustment(difference, place) {
      i = @draft.entries.find_where(entry => entry.id.value() == difference.id) else return
      <AmountInput aria-label={place} placeholder="+ or −" amount={edit @draft.entries[i].amount}/>
    }
    view totals(sale) {
      <SaleTotals sheet={sheet} sale={sale} amounts={amounts}/>
      i = @draft.weights.find_where(entry => entry.id.value() == sale.id) else return
      <dt>"Weight"</dt>
      <dd class="weight">
        <WeightInput aria-label="Weight of {sale.address}" weight={edit @draft.weights[i].weight}/>
      </dd>
    }
  </ComparisonGrid>
}

view SaleTotals(sheet: Sheet, sale: Sale, amounts: Map<Int, Int>) {
  live own = amounts_of(sale, sheet, amounts)

  <GrossAndNet sale={sale} amounts={@own}/>
  <dt>"Adjusted price"</dt>
  <dd><strong>{dollars(sale.price + @own.sum())}</strong></dd>
}
