# Reviews

## 2027-01-08, at 17bf160 (issue 20)

I read the code and its claims, and drove the built server through its calls and in Chromium.

These gave the right answers:
- 750 attempts at 250 random cases, with and without weights. Every cell of the worksheet's, the trainee's and the class's files matched a separate model that tries all acceptable weights.
- Odd amounts, weights, titles and deadlines, names in three alphabets, formulas in a feature's name, and the largest case on the page.
- A visitor, another trainee, a demoted supervisor, a shared computer, twelve hand-ins at once, and a restart after a kill.
- Two devices, double clicks, reloads, a session that ends, a case that closes or changes during a hand-in, and downloading with unsaved typing.

I had no spreadsheet program to open a file in, and didn't try data from earlier releases.

### Bugs

The first two use TICKET.md's Maple Court, **without weights**. Its sales are $300,000, $320,000 and $400,000, with one difference each.

**1. After a correction, a worksheet's final value can count an amount that's no longer in the case, and the trainee is asked to hand in that wrong value.**
- *Input.* A trainee types 9000, -10000 and -45000, doesn't save, and switches to another browser tab. The supervisor withdraws the case, removes 3 Cedar St, and publishes it again. The trainee switches back. A few seconds away is enough.
- *Right answer.* $309,500, since NOTES.md says that the final value is the average of the adjusted sales, and the screen shows those as $309,000 and $310,000.
- *What it did.* It showed "Final value $287,000", "with 3 of 2 entered". Hand in asked about the removed amount. After "Keep mine", it asked "Hand in a value of $287,000?", refused once more, and asked the same again. The attempt, which can't be changed, was then marked at $309,500. The page did warn of the correction, but a trainee who rechecks their work is given a value that's $22,500 out.
- It also happens if the trainee is offline in place of in another tab, and if only a difference is removed: without the garage, it showed $324,667 for $321,667. "Use theirs" puts the value right. With weights the value was right, but it still said "3 of 2 entered".

**2. After such a correction, a slip in a field that's gone stops the worksheet from being saved or handed in.**
- *Input.* The same, but the third amount is typed as `45,00`.
- *Right answer.* The two amounts that are left can be saved and handed in, since NOTES.md says that a whole hand-in from a screen that's up to date is accepted.
- *What it did.* The screen showed the corrected case, "with 2 of 2 entered". But Save for later and every press of Hand in gave "Entries amount: Enter a whole number.", with no field to mend and no way to discard it. A reload brought back the two amounts, but nothing suggests one.

**3. A space before a trainee's name puts them first in the class's file.** This is minor.
- *Input.* Under People, invite " Zed", with a space in front, as a pasted name may have. Zed and Ann both hand in, and a supervisor presses Download.
- *Right answer.* Ann and then Zed, since trainees come in order of name, and the screens show the name as "Zed".
- *What it did.* Zed's lines came first. People lists Zed above Admin too. Zed can't mend it, since a trainee can't change their name.

### For the owner to decide

These look deliberate, but could hurt someone.
- **Should two trainees with the same name be told apart in the class's file?** With two Anns, every line's Trainee cell is `Ann`. Their lines are written apart, but sorting, filtering or adding up by trainee in a spreadsheet mixes their records.
- **Should a range that's barely changed count as new?** I raised each high end in a copy of Maple Court by a dollar or a point, and it was published. A trainee who had handed in zeros for the original, and so seen its ranges, was then "Right for the right reasons".
- **Should an attempt by someone who could see the ranges be flagged?** A supervisor opened a case's ranges, was made a trainee, and scored $0. The class's file shows it like any other attempt.
- **Should a trainee have to retype everything when a correction removes one field?** If their tab is in view at the time, and that field had an unsaved amount, all of their unsaved amounts, weights and reasoning are only listed, to copy. A case can have 150 amounts.

## 2027-01-08, at c61ee8e (issue 23)

The code is as it was for the review above, whose bugs I didn't try again. I looked where it didn't, mostly at the supervisor's side, through the built server's calls and in Chromium.

These gave the right answers:
- 24 random sessions of one supervisor in the editor, with rows added, removed and reordered, and reloads. Each saved draft matched a separate model.
- Upgrading after a kill from the first release, and from the last one without weights, with unsaved typing in open tabs. That older release refuses data that has weights.
- A data file cut short, a second server on the same data, and a mail relay that's down or refuses one address.
- Invitations, resets, two admins disabling each other, and a supervisor's typed ranges after a sign-out. A trainee's saves caused no traffic on a supervisor's open screen.
- Two supervisors' feedback at once, a lost reply to a new case, a draft that's published while it's being edited, and a correction that adds a sale.
- Deadlines at a clock change, half typed and in 9999, amounts in four locales, and long text on a phone.
- Sorting, searching and filtering the results, and 120 trainees at 40 cases of 150 amounts. Results, progress and a download each took under 0.1 s.

I didn't try `out/backup` or the Docker files, and had no spreadsheet program either.

### Bugs

Both need two supervisors in one draft's editor at once. The draft is TICKET.md's Maple Court, without weights unless it says so.

**1. A sale or a feature that's kept after an editing conflict loses its differences and their ranges, with no warning.**
- *Input.* Sue and Admin both press Edit. Sue removes sale 3, and doesn't save yet. Admin changes its price to $410,000, and saves. Sue presses Save draft, and is told that "“3 Cedar St” changed while you were editing, and you've removed it". She presses "Use theirs", and saves.
- *Right answer.* 3 Cedar St as Admin saved it, with its Living area difference of -$50,000 to -$40,000, since that's the version she chose. Believable values would be $324,667 to $330,667.
- *What it did.* It saved the sale with its new price, and erased the difference and its range. The sale read "The same" in every feature, and no message said that anything had gone. The draft could be published, with believable values of $341,333 to $344,000, and a trainee's $343,000 was "Right for the right reasons". From then on the case can't be mended.
- It also happens the other way round, when Admin removes the sale and saves, and Sue, who changed its price, presses "Keep mine". And a feature does the same: "Use theirs" brought Garage back without its difference.

**2. A field that another supervisor's save has taken off the screen can stop a draft from being saved.** This is like bug 2 above, but in the editor, and a reload doesn't cure it.
- *Input.* Sue types some market notes, and presses "Add a difference" for Basement in sale 3, but hasn't filled it in yet. Admin removes sale 3, and saves. Sue presses Save draft.
- *Right answer.* Her notes are saved, and the difference is dropped with its sale. That's what happens if she had typed anything for what the sale has.
- *What it did.* Every press gave "Differences detail: Enter from 1 to 80 characters.", with no such field on the screen, even after a reload. She can discard all her unsaved work, or remove Basement from the whole case, which nothing suggests.
- With weights, it also happens if Sue has cleared one end of a weight range when Admin unticks "Ask trainees to weight the sales" and saves. She gets "Sales high: Give both ends of the range, or neither for now.", with no weight fields shown. Ticking and unticking the box cures that one.

### For the owner to decide

These look deliberate, but could hurt someone.
- **Should there be a way to mend or set aside a wrong range once someone has handed in?** I published Basement as +$8,000 to +$14,000, without its minus signs. A trainee with the right amounts was marked "Too low", with a score of $18,000, for good. The case couldn't be withdrawn, and a copy with just that range mended couldn't be published, since its two correct ranges had to change too.
- **Should the editor's Cancel ask first?** It's beside Save draft, and one press erased a new case that hadn't been saved, along with the copy that's kept on the device. Going back didn't restore it.
- **Should a supervisor be able to mend a trainee's name?** Once an invitation is accepted, nothing renames a trainee, and inviting them again is refused. So a misspelling stays in every report and file.
- **Does any server still have data from the first release?** If so, README.md's two gaps are real. A draft that it had withdrawn was offered for deletion with no word of its saved worksheet. And with the sample published twice, a trainee handed in zeros for one, and used its ranges to be "Right for the right reasons" in the other.
