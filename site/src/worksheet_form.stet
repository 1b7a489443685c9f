// Where a trainee enters their adjustments and any weights, and hands them in.
import calls { Edit }
import drafts
import editing { Draft }
import form_state
import widgets/toasts
import ../../src/practice { Assignment }
import ../../src/worksheet { Worksheet }
import ./badges { Deadline }
import ./comparison_grid { ComparisonGrid }
import ./download_button { DownloadButton }
import ./handing_in { confirm_hand_in }
import ./money { AmountInput }
import ./running_total { RunningValue, SaleTotals, total_of }
import ./weight_input { WeightInput }
import ./worksheet_corrections { SheetAsSeen, correction_warning, following_corrections }

const form_name = "worksheet"

pub view WorksheetForm(assignment: Assignment) {
  var draft = Draft.of(assignment.worksheet)

  // This does nothing unless the case is corrected while the worksheet is open.
  live corrections = following_corrections(assignment, form_name, @draft, on.retype: @draft = value)
  live sheet = assignment.sheet
  live is_closed = assignment.status == :closed
  live warning = assignment.withdrawn.map(correction_warning)
  live total = total_of(@draft, @sheet)

  fn is_confirmed(finished: Edit<Worksheet>) -> Bool {
    await confirm_hand_in(form_state.typed(finished), @total, @warning)
  }

  <Heading assignment={assignment}/>
  if @is_closed {
    <p class="alert warning">"This case has closed. Ask your supervisor to reopen it."</p>
  }
  if @warning is some(warning) { <p class="alert warning">{warning}</p> }
  <form
    id={form_name}
    class="full-width"
    edits={edit @draft}
    key={assignment.id}
    on.submit={
      if @corrections.set_aside() {
        form.reset()
        await @corrections.put_back()
      }
      await Server.practice.save(assignment.id, form)
      @corrections.note_save()
      toasts.show("Saved. Only you can see it until you hand in.", kind: :success)
    }
  >
    <drafts.Autosave name={form_name}/>
    // In a view of their own, these fields made each key about a third slower in the largest case.
    <ComparisonGrid sheet={@sheet}>
      view adjustment(difference, place) {
        i = @draft.entries.find_where(entry => entry.id.value() == difference.id) else return
        <AmountInput
          aria-label={place}
          placeholder="+ or −"
          amount={edit @draft.entries[i].amount}
        />
      }
      view totals(sale) {
        <SaleTotals sheet={@sheet} sale={sale} amounts={@total.amounts}/>
        i = @draft.weights.find_where(entry => entry.id.value() == sale.id) else return
        <dt>"Weight"</dt>
        <dd class="weight">
          <WeightInput
            aria-label="Weight of {sale.address}"
            weight={edit @draft.weights[i].weight}
          />
        </dd>
      }
    </ComparisonGrid>
    <label>
      "Your reasoning"
      <textarea
        value={edit @draft.reasoning}
        placeholder="How did you reach these figures? Your supervisor will read this."
      ></textarea>
    </label>
    <footer class="action-bar">
      <RunningValue sheet={@sheet} total={@total}/>
      <button disabled={@is_closed}>"Save for later"</button>
      <SheetAsSeen sheet={@sheet}>
        view button(seen) {
          <button
            type="button"
            class="primary"
            disabled={@is_closed}
            on.click={
              if @corrections.set_aside() {
                form.reset()
                await @corrections.put_back()
              }
              if await is_confirmed(form) {
                await Server.practice.hand_in(assignment.id, seen, form)
              }
            }
          >
            "Hand in"
          </button>
        }
      </SheetAsSeen>
    </footer>
  </form>
}

view Heading(assignment: Assignment) {
  <title>{assignment.sheet.title}</title>
  <header>
    <hgroup>
      <h1>{assignment.sheet.title}</h1>
      <p>
        "Adjust each sale toward the practice house: add where the sale is worse, and subtract where it's better. "
        if assignment.sheet.asks_for_weights {
          "Then weight the sales, leaning on those most like the house. "
        }
        <Deadline status={assignment.status} deadline={assignment.deadline}/>"."
      </p>
    </hgroup>
    <DownloadButton case_id={assignment.id}/>
  </header>
}
