// A trainee's work as their form has it, with a field for each of the case's differences.
import ../share/dollars { Amount }
import ../share/sheet { Prose, Sheet }
import ./state { Work }

// `id` is the difference's.
pub data Entry { key id: Int, amount: Amount? }

pub data Worksheet { entries: List<Entry>, reasoning: Prose = "" }

// A field for each difference, with what the work has for it. With no work, every field is blank.
pub spec fn showing(work: Work?, sheet: Sheet) -> Worksheet {
  Worksheet {
    entries: sheet.differences.map(it => Entry { id: it.id, amount: work?.amounts.get(it.id) }),
    reasoning: work?.reasoning else "",
  }
}

// Whether the work has just what was entered here, for the differences that the case has. Only a
// call that's made by hand can have two entries for one difference, and then one of them is kept.
pub spec fn Worksheet.is_saved_as(self, work: Work, sheet: Sheet) -> Bool {
  work.reasoning == @reasoning
    and (every id, _ in work.amounts {
      any it in sheet.differences { it.id == id }
    })
    and every it in sheet.differences {
      if any entry in @entries { entry.id == it.id } {
        any entry in @entries {
          entry.id == it.id and entry.amount == work.amounts.get(it.id)
        }
      } else {
        not work.amounts.has(it.id)
      }
    }
}

// Whether every difference has an entry, and none is blank.
pub spec fn Worksheet.is_filled_in(self, sheet: Sheet) -> Bool {
  (every entry in @entries { entry.amount is not none }) and every it in sheet.differences {
    any entry in @entries { entry.id == it.id }
  }
}

pub fn from_work(work: Work, sheet: Sheet) -> Worksheet {
  claim result == showing(work, sheet)

  entries = sheet.differences.map(it => Entry { id: it.id, amount: work.amounts.get(it.id) })
  Worksheet { entries, reasoning: work.reasoning }
}

// Leaves out the blanks, and any entry for a difference that the case doesn't have.
pub fn to_work(worksheet: Worksheet, sheet: Sheet) -> Work {
  claim worksheet.is_saved_as(result, sheet)

  entered = Map.of(worksheet.entries, entry => (entry.id, entry.amount))
  var amounts = Map<Int, Amount>()
  for difference in sheet.differences {
    if entered.get(difference.id) is some(some(amount)) { amounts[difference.id] = amount }
  }

  Work { amounts, reasoning: worksheet.reasoning }
}
