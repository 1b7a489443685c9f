# Reviews

## 2027-01-08, at 17bf160 (issue 20)

I read the code and its claims, and drove the built server through its calls and in Chromium.

These gave the right answers:
- 750 attempts at 250 random cases, with and without weights. Every cell of the worksheet's, the trainee's and the class's files matched a separate model that tries all acceptable weights.
- Odd amounts, weights, titles and deadlines, names in three alphabets, formulas in a feature's name, and the largest case on the page.
- A visitor, another trainee, a demoted supervisor, a shared computer, twelve hand-ins at once, and a restart after a kill.
- Two devices, double clicks, reloads, a session that ends, a case that closes or changes during a hand-in, and downloading with unsaved typing.

I had no spreadsheet program to open a file in, and didn't try data from earlier releases.

### Bugs

The first two use TICKET.md's Maple Court, **without weights**. Its sales are $300,000, $320,000 and $400,000, with one difference each.

**1. After a correction, a worksheet's final value can count an amount that's no longer in the case, and the trainee is asked to hand in that wrong value.**
- *Input.* A trainee types 9000, -10000 and -45000, doesn't save, and switches to another browser tab. The supervisor withdraws the case, removes 3 Cedar St, and publishes it again. The trainee switches back. A few seconds away is enough.
- *Right answer.* $309,500, since NOTES.md says that the final value is the average of the adjusted sales, and the screen shows those as $309,000 and $310,000.
- *What it did.* It showed "Final value $287,000", "with 3 of 2 entered". Hand in asked about the removed amount. After "Keep mine", it asked "Hand in a value of $287,000?", refused once more, and asked the same again. The attempt, which can't be changed, was then marked at $309,500. The page did warn of the correction, but a trainee who rechecks their work is given a value that's $22,500 out.
- It also happens if the trainee is offline in place of in another tab, and if only a difference is removed: without the garage, it showed $324,667 for $321,667. "Use theirs" puts the value right. With weights the value was right, but it still said "3 of 2 entered".

**2. After such a correction, a slip in a field that's gone stops the worksheet from being saved or handed in.**
- *Input.* The same, but the third amount is typed as `45,00`.
- *Right answer.* The two amounts that are left can be saved and handed in, since NOTES.md says that a whole hand-in from a screen that's up to date is accepted.
- *What it did.* The screen showed the corrected case, "with 2 of 2 entered". But Save for later and every press of Hand in gave "Entries amount: Enter a whole number.", with no field to mend and no way to discard it. A reload brought back the two amounts, but nothing suggests one.

**3. A space before a trainee's name puts them first in the class's file.** This is minor.
- *Input.* Under People, invite " Zed", with a space in front, as a pasted name may have. Zed and Ann both hand in, and a supervisor presses Download.
- *Right answer.* Ann and then Zed, since trainees come in order of name, and the screens show the name as "Zed".
- *What it did.* Zed's lines came first. People lists Zed above Admin too. Zed can't mend it, since a trainee can't change their name.

### For the owner to decide

These look deliberate, but could hurt someone.
- **Should two trainees with the same name be told apart in the class's file?** With two Anns, every line's Trainee cell is `Ann`. Their lines are written apart, but sorting, filtering or adding up by trainee in a spreadsheet mixes their records.
- **Should a range that's barely changed count as new?** I raised each high end in a copy of Maple Court by a dollar or a point, and it was published. A trainee who had handed in zeros for the original, and so seen its ranges, was then "Right for the right reasons".
- **Should an attempt by someone who could see the ranges be flagged?** A supervisor opened a case's ranges, was made a trainee, and scored $0. The class's file shows it like any other attempt.
- **Should a trainee have to retype everything when a correction removes one field?** If their tab is in view at the time, and that field had an unsaved amount, all of their unsaved amounts, weights and reasoning are only listed, to copy. A case can have 150 amounts.
