// What a trainee is asked before their one attempt is used up.
import calls
import widgets/dialog
import ../../src/worksheet { Worksheet }
import ./money { dollars }
import ./running_total { RunningTotal }

// Fails, with a message for the form to show, if the worksheet isn't finished.
pub fn confirm_hand_in(finished: Worksheet, total: RunningTotal, warning: Text?) -> Bool {
  check_filled_in(finished)
  value = total.final_value
    else fail calls.invalid("Your weights total {total.total_weight}%. They have to total 100%.")
  outcome =
    "You'll see the ranges and your marking. You can't change your attempt, or try this case again."
  await dialog.confirm(
    "Hand in a value of {dollars(value)}?",
    detail: if warning is some(text) { "{text} {outcome}" } else { outcome },
    accept: "Hand in for marking",
    decline: "Keep working",
  )
}

fn check_filled_in(finished: Worksheet) {
  if finished.entries.find_where(entry => entry.amount is none) is some(blank) {
    fail calls.invalid(
      "Enter an amount, or 0 if it's worth nothing.",
      field: "entries[{blank}].amount",
    )
  }

  if finished.weights.find_where(entry => entry.weight is none) is some(blank) {
    fail calls.invalid(
      "Enter a weight, or 0 to leave this sale out.",
      field: "weights[{blank}].weight",
    )
  }
}
