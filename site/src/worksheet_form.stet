// Where a trainee enters their adjustments and any weights, and hands them in.
import calls { Edit }
import drafts
import editing { Draft }
import form_state
import widgets/dialog
import widgets/toasts
import ../../share/running_value { amounts_of, value_so_far }
import ../../share/sheet { Sale, Sheet }
import ../../share/weights { Weight }
import ../../src/practice { Assignment }
import ../../src/worksheet { Worksheet }
import ./badges { Deadline }
import ./comparison_grid { ComparisonGrid }
import ./download_button { DownloadButton }
import ./gross_and_net { GrossAndNet }
import ./money { AmountInput, dollars }
import ./weight_input { WeightInput }
import ./worksheet_corrections { SheetAsSeen, correction_warning, following_corrections }

const form_name = "worksheet"

pub view WorksheetForm(assignment: Assignment) {
  var draft = Draft.of(assignment.worksheet)
  live corrections = following_corrections(assignment, form_name, @draft, on.retype: @draft = value)
  live sheet = assignment.sheet
  live is_closed = assignment.status == :closed
  live warning = assignment.withdrawn.map(correction_warning)
  live amounts = entered_amounts(@draft)
  live percents = entered_weights(@draft, @sheet)
  live total_weight = @percents.sum(weight => Int(weight))
  live final_value = value_so_far(@sheet, @amounts, @percents)

  fn is_confirmed(finished: Edit<Worksheet>) -> Bool {
    check_filled_in(form_state.typed(finished))
    value = @final_value
      else fail calls.invalid("Your weights total {@total_weight}%. They have to total 100%.")
    outcome = "You'll see the ranges and your marking. You can't change your attempt, or try this case again."
    await dialog.confirm(
      "Hand in a value of {dollars(value)}?",
      detail: if @warning is some(warning) { "{warning} {outcome}" } else { outcome },
      accept: "Hand in for marking",
      decline: "Keep working",
    )
  }

  <title>{@sheet.title}</title>
  <header>
    <hgroup>
      <h1>{@sheet.title}</h1>
      <p>
        "Adjust each sale toward the practice house: add where the sale is worse, and subtract where it's better. "
        if @sheet.asks_for_weights {
          "Then weight the sales, leaning on those most like the house. "
        }
        <Deadline status={assignment.status} deadline={assignment.deadline}/>"."
      </p>
    </hgroup>
    <DownloadButton case_id={assignment.id}/>
  </header>
  if @is_closed {
    <p class="alert warning">"This case has closed. Ask your supervisor to reopen it."</p>
  }
  if @warning is some(warning) { <p class="alert warning">{warning}</p> }
  <form
    id={form_name}
    class="full-width"
    edits={edit @draft}
    key={assignment.id}
    on.submit={
      if @corrections.set_aside() {
        form.reset()
        await @corrections.put_back()
      }
      await Server.practice.save(assignment.id, form)
      @corrections.note_save()
      toasts.show("Saved. Only you can see it until you hand in.", kind: :success)
    }
  >
    <drafts.Autosave name={form_name}/>
    <ComparisonGrid sheet={@sheet}>
      view adjustment(difference, place) {
        i = @draft.entries.find_where(entry => entry.id.value() == difference.id) else return
        <AmountInput
          aria-label={place}
          placeholder="+ or −"
          amount={edit @draft.entries[i].amount}
        />
      }
      view totals(sale) {
        <SaleTotals sheet={@sheet} sale={sale} amounts={@amounts}/>
        i = @draft.weights.find_where(entry => entry.id.value() == sale.id) else return
        <dt>"Weight"</dt>
        <dd class="weight">
          <WeightInput
            aria-label="Weight of {sale.address}"
            weight={edit @draft.weights[i].weight}
          />
        </dd>
      }
    </ComparisonGrid>
    <label>
      "Your reasoning"
      <textarea
        value={edit @draft.reasoning}
        placeholder="How did you reach these figures? Your supervisor will read this."
      ></textarea>
    </label>
    <footer class="action-bar">
      <p class="running-value">
        if @final_value is some(value) {
          average = if @sheet.asks_for_weights { "weighted average" } else { "average" }
          <strong>"Final value {dollars(value)}"</strong>
          <small>
            "The {average} of the adjusted prices, with {@amounts.size} of {@sheet.differences.size} entered"
          </small>
        } else {
          <strong>"Weights total {@total_weight}%"</strong>
          <small>"There's no final value until every sale has a weight, and they total 100%"</small>
        }
      </p>
      <button disabled={@is_closed}>"Save for later"</button>
      <SheetAsSeen sheet={@sheet}>
        view button(seen) {
          <button
            type="button"
            class="primary"
            disabled={@is_closed}
            on.click={
              if @corrections.set_aside() {
                form.reset()
                await @corrections.put_back()
              }
              if await is_confirmed(form) {
                await Server.practice.hand_in(assignment.id, seen, form)
              }
            }
          >
            "Hand in"
          </button>
        }
      </SheetAsSeen>
    </footer>
  </form>
}

// What has been entered so far, by the id of each difference.
fn entered_amounts(draft: Draft<Worksheet>) -> Map<Int, Int> {
  var amounts = Map<Int, Int>()
  for entry in draft.entries {
    if entry.id.value() is some(id) and entry.amount.value() is some(amount) {
      amounts[id] = amount
    }
  }

  amounts
}

// In the order of the sales, leaving out any that's blank or isn't a weight.
fn entered_weights(draft: Draft<Worksheet>, sheet: Sheet) -> List<Weight> {
  sheet.sales.filter_map(sale => {
    entry = try draft.weights.first_where(it => it.id.value() == sale.id)
    entry.weight.value()
  })
}

fn check_filled_in(finished: Worksheet) {
  if finished.entries.find_where(entry => entry.amount is none) is some(blank) {
    fail calls.invalid(
      "Enter an amount, or 0 if it's worth nothing.",
      field: "entries[{blank}].amount",
    )
  }

  if finished.weights.find_where(entry => entry.weight is none) is some(blank) {
    fail calls.invalid(
      "Enter a weight, or 0 to leave this sale out.",
      field: "weights[{blank}].weight",
    )
  }
}

view SaleTotals(sheet: Sheet, sale: Sale, amounts: Map<Int, Int>) {
  live own = amounts_of(sale, sheet, amounts)

  <GrossAndNet sale={sale} amounts={@own}/>
  <dt>"Adjusted price"</dt>
  <dd><strong>{dollars(sale.price + @own.sum())}</strong></dd>
}
