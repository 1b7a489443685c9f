// A trainee's work as their form has it, with a field for each of the case's differences.
import ../share/dollars { Amount }
import ../share/sheet { Prose, Sheet }
import ./state { Work }

// `id` is the difference's.
pub data Entry { key id: Int, amount: Amount? }

pub data Worksheet { entries: List<Entry>, reasoning: Prose = "" }

pub fn from_work(work: Work, sheet: Sheet) -> Worksheet {
  entries = sheet.differences.map(it => Entry { id: it.id, amount: work.amounts.get(it.id) })
  Worksheet { entries, reasoning: work.reasoning }
}

// Leaves out the blanks, and any entry for a difference that the case doesn't have.
pub fn to_work(worksheet: Worksheet, sheet: Sheet) -> Work {
  entered = Map.of(worksheet.entries, entry => (entry.id, entry.amount))
  var amounts = Map<Int, Amount>()
  for difference in sheet.differences {
    if entered.get(difference.id) is some(some(amount)) { amounts[difference.id] = amount }
  }

  Work { amounts, reasoning: worksheet.reasoning }
}
