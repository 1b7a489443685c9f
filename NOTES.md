# Notes

## Open questions

None.

## Rules that always hold

### Who may see and do what

- A **visitor** sees only the sign-in form.
- A **trainee** sees the published cases, and their own worksheets, attempts and feedback. They see nothing of another trainee's, and can't tell that a draft exists.
- A **supervisor** writes, publishes and closes cases, sees every range and every attempt that's been handed in, gives feedback, and invites trainees. They can't hand in an attempt.
- An **admin** is a supervisor who also gives out roles.
- People join only by invitation. Otherwise a trainee could hand in nonsense from a second account, and read the ranges there.
- One server is one office, whose supervisors share its cases and trainees.
- Nobody but its trainee learns anything of a worksheet that hasn't been handed in, not even that there is one.
- A supervisor can change their own name, but a trainee can't.

### Marking

- An adjustment inside its range has no error. Both ends are inside.
- Any other adjustment's error is its distance from the nearer end of its range.
- The score adds up those distances. A high never offsets a low, so only an attempt with every adjustment in range scores $0.
- Each difference is marked once, by the trainee's amount for it and its own range. The sales' scores add up to the whole score.
- Highs don't offset lows in a class's errors or a trainee's progress either.
- The final value is the average of the adjusted sales, to the nearest dollar, with halves up. It's weighted by the trainee's weights if the case asks for them, and otherwise plain. Values are compared after rounding.
- Weights are *acceptable* when each is in its range and they total 100.
- Believable values run from the least to the most that in-range adjustments can give, with acceptable weights if the case asks for them. Every screen uses these.
- An attempt with every adjustment in range, and acceptable weights if it's asked for them, always has a believable value. No other attempt is "Right for the right reasons".
- No choice of weights changes the dollar score, the highs, the lows or a sale's own marking.
- The weighting score adds up the points by which weights fall outside their ranges, and highs don't offset lows. A case that doesn't ask for weights has none.
- The supervisor sets each case's figure for a large error.
- A sale or a whole attempt is pointed out for large errors that cancel just when its highs and its lows each add up to that figure, whether or not its value is believable. So several small lows that hide one big high count too.

### Attempts

- A trainee has one attempt at each case.
- A trainee learns nothing of a case's ranges, for dollars or for weights, before handing in their attempt at it.
- Nobody can change or remove an attempt that's been handed in, or its weights.
- A trainee hands in only in their own name, while the case is open, and with an amount for every adjustment. If the case asks for weights, every sale needs one, and they total exactly 100.
- A hand-in that meets those conditions, from a screen that's up to date, is accepted and saves just what was entered.
- The value that a trainee is shown, and asked to hand in, is the one that gets marked.
- A field that's no longer on the screen counts nowhere, and never stops a save or a hand-in.
- Only its trainee can write in a worksheet.
- Only a supervisor gives feedback, and only on an attempt that's been handed in.

### Cases

- Only a supervisor can change a case or its ranges.
- A published case has at least one adjustment to make and a range for each, and no range's low end is above its high end.
- A published case that asks for weights has two sales or more, and a weight range for each. The low ends total at most 100, and the high ends at least 100.
- No case is newly published while another published case, open or closed, has a range in common with it, for dollars or for a weight. A refusal changes nothing.
- A case and its ranges can be edited or deleted only while it's a draft.
- A saved difference or range goes only when a supervisor chooses to remove it, or its sale or feature.
- A sale or a feature that's kept after a clash has the differences and ranges that it had in the chosen version.
- A case says when it was last withdrawn, so any correction that a trainee could have missed has a date.
- Once someone has handed in, a case can't go back to being a draft. So a marking never changes.

### Downloads

- Every figure in a file is the one that the app has for that work.
- Downloading changes nothing, and loses no unsaved typing.
- A trainee's file has only their own work, as last saved. Until they hand in, it has no ranges, believable values, errors, scores or verdict, even if the case has closed.
- A supervisor's file has every attempt that's been handed in, and no trace of anyone else.
- Nothing that anyone typed runs as a formula.

## Other rules that a user would notice

- A case has up to 6 sales and 25 features.
- Money is in whole dollars, up to $999,999,999. It can be typed as 5000, 5 000, +5,000, -$5,000 or (5,000). A misplaced comma, space or dollar sign is refused.
- A weight, and each end of a weight range, is a whole percent from 0 to 100. It can be typed as 60 or 60%.
- A draft may leave both ends of a weight range blank, and its screen says what it lacks. A case that stops asking for weights keeps its finished weight ranges, unused and unseen by trainees, in case it or a copy asks again. An unfinished one goes back to what was saved, whoever turned weights off.
- A worksheet can be saved with blank weights and any total. Until every sale has one and they total 100, it shows their total and no final value.
- The worksheet and the report give each sale's gross and net adjustments in dollars, and as percentages of its price, to one decimal, with halves away from zero. One that rounds to 0.0% has no sign.
- At 1,280 pixels wide, the worksheet shows six sales without scrolling sideways.
- Titles, addresses and details take up to 80 characters. Notes, reasoning and feedback take up to 5,000.
- If one supervisor removes a sale or a feature while another changes it or one of its saved differences, the later to save is asked which to keep. Keeping a difference keeps its sale and feature.
- A difference that's new or unfinished may go unasked with its sale or feature. So does an unsaved change to a difference, if the page is reloaded before that question.
- A large error is $5,000 unless the supervisor changes it.
- An attempt whose large errors cancel is "Right for the wrong reasons" if its value is believable, and otherwise "Too high" or "Too low". Either way, its explanation gives both totals, and names the worst high and the worst low.
- A believable value is also "Right for the wrong reasons" when the weights rescued it: with the trainee's own adjusted prices, all acceptable weights give too high a value, or all give too low a one. Its explanation gives the nearest such value, and any large errors that cancel too.
- In a case that asks for weights, "Believable, with errors" says whether adjustments, weights or both were outside their ranges.
- The weighting score appears beside an attempt's score, wherever that does, and a class's average has one too, to the nearest point. The report charts how far each weight is outside its range, and the class's results count each sale's low, in-range and high weights.
- A trainee's errors by feature, and the count of what they've saved on a case's card, are of adjustments alone.
- An adjustment is labeled "Wrong direction" if it adds where its whole range subtracts, or the other way round.
- A case closes at its deadline, if it has one, or when a supervisor closes it. It can be reopened.
- Closing a case doesn't show its ranges to those who haven't handed in, and they can't save their worksheets while it's closed.
- Until someone hands in, a supervisor can withdraw a case to correct it. Saved worksheets are kept, unless the case is then deleted.
- The question before deleting a case that was ever published says that any saved worksheets go with it, whether or not there are any. A draft that was never published gets no such warning, even if it's a copy of one that was. Nor does a case that was last withdrawn before withdrawals were recorded.
- A correction keeps the amounts and weights that trainees have saved. Weights for a removed sale, or for a case that no longer asks, are ignored, and go at the next save. Once the case is published again, every trainee is told to check any earlier work, on the worksheet and as they hand in. They aren't told what changed, or whether anything did.
- A supervisor who is made a trainee may try any case, even one whose ranges they saw.
- A copy starts with its original's ranges, and each use of the sample with the sample's. Two cases have a range in common if that difference still has the same two ends in both, or if both ask for weights and that sale's weight range does. Drafts don't count against each other.
- A draft's screen names the published cases that are in its way, and each adjustment that needs a new range, by feature and sale, and each sale whose weight does. Any advice to make a copy says that it needs new ranges.
- Cases that an earlier release published with ranges in common stay published. They can be closed and reopened, with a warning. One that's withdrawn is a draft like any other, and needs new ranges.
- An attempt has one piece of feedback. Any supervisor can rewrite it, and saving it blank removes it.
- A trainee's progress counts features of different cases as one if they have the same name, in capitals or not.
- A case's "Not handed in" list has every trainee who isn't disabled, even one who hasn't accepted their invitation.
- Unsaved typing in a worksheet or a case is kept on the device through a reload, and erased at a sign-out.
- Cancel, in a case's editor or beside Save feedback, asks first if the form has anything unsaved, and declining keeps it all. Typing that's only listed, to copy, stays until its own Discard is pressed.
- If a correction removes a field that had unsaved typing, a worksheet that stayed open keeps the rest in its fields. For a trainee who saw the case withdrawn, or had left its page, the typing may only be listed, to copy.
- After a correction that only removes fields, the next Save for later or Hand in goes straight through. It's stopped once, to be checked, if the trainee has also saved from another device, or their typing was put back from an earlier visit.
- Every published case, open or closed, has a Download button on the worksheet, the report and the class's results. A supervisor gets the class's file from each, even from one trainee's report.
- A file is CSV in UTF-8, with the byte-order mark that Excel needs, and is named after its case, by as much of the title as fits in 200 bytes. Its columns are Trainee, Sale, Item, Entered, Low, High, Error, Score, Weighting score and Verdict.
- In a file, each sale has a line for each of its differences, in the order of the features, and then one for its weight if the case asks. A trainee's last line is their final value, against the believable values, and only it has the scores and the verdict.
- A file's Error is how far Entered is above High, or, with a minus sign, below Low. Numbers are plain, and a cell with nothing to show is empty.
- A worksheet's file has every line, even if nothing has been saved. Its final value is the worksheet's own, so a blank amount counts as 0, and there's none until any weights are finished.
- A file's trainees are in order of name, ignoring capitals, with É among the Es and "Ann 2" before "Ann 10". Each one's lines stay together, even if two have the same name.
- A name, an address or a feature that a spreadsheet would run or change, such as =1+1 or 007, gets a ' before it in a file. So does a formula straight after a comma or a semicolon inside one.
