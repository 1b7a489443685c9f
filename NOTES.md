# Notes

## Rules that always hold

### Who may see and do what

- A **visitor** sees only the sign-in form. People join only by invitation, or else a trainee could read the ranges from a second account.
- A **trainee** sees the published cases, and their own worksheets, attempts and feedback. They see nothing of another trainee's, and can't tell that a draft exists.
- A **supervisor** sees every range and attempt, invites trainees, and can't hand in. Only a supervisor changes a case or its ranges, or gives feedback, which is always on an attempt. They can change their own name, but a trainee can't.
- An **admin** is a supervisor who also gives out roles, and can demote or disable another admin. One server is one office, whose supervisors share its cases and trainees.
- A trainee learns nothing of a case's ranges, for dollars or for weights, before handing in their attempt at it, even once it has closed.
- Only its trainee writes in a worksheet. Nobody else learns anything of it, not even that there is one.

### Marking

- Each difference is marked once, by the trainee's amount and its own range. An amount inside the range, ends included, has no error. Any other's error is its distance from the nearer end.
- The score adds up those distances, and the sales' scores add up to it. A high never offsets a low, in a score, a class's errors or a trainee's progress.
- If a case asks for weights, the weighting score adds up their points outside their ranges in the same way. No choice of weights changes the dollar score, the highs, the lows or a sale's own marking.
- The final value is the average of the adjusted sales, weighted if the case asks, to the nearest dollar with halves up. Values are compared after rounding.
- Believable values, on every screen, run from the least to the most that in-range adjustments can give, with any weights *acceptable*: each in its range, and totaling 100. Such an attempt always has a believable value, and no other is "Right for the right reasons".
- Large errors *cancel* in a sale or a whole attempt just when its highs and its lows each add up to the case's figure for a large error. That's pointed out whatever the value is, and an attempt's explanation gives both totals and names the worst high and low.
- Weights *rescue* a believable value when, with the trainee's own adjusted prices, all acceptable weights give too high a value, or all too low a one. The explanation gives the nearest of those.
- A value that isn't believable is "Too high" or "Too low". A believable one is "Right for the wrong reasons" just when large errors cancel or the weights rescued it.

### Attempts

- A trainee has one attempt at each case. Nobody can change or remove it, and its case can't go back to being a draft, so a marking never changes.
- A trainee hands in only in their own name, while the case is open, with every amount, and with any weights given for every sale and totaling 100. Such a hand-in, from a screen that's up to date, is accepted and saves just what was entered.
- The value that a trainee is shown, and asked to hand in, is the one that gets marked.
- A field that's no longer on the screen counts nowhere, and never stops a save or a hand-in.

### Cases

- A published case has something to adjust, and a range for each adjustment, whose low end isn't above its high end. If it asks for weights, it has two sales or more, with weight ranges that can total 100.
- No case is newly published while it has a *range in common* with another published case, open or closed, and a refusal changes nothing. A copy starts with its original's ranges, and each use of the sample with the sample's. One is in common while it has the same two ends in both cases, and a weight range only if both ask for weights.
- Only a draft can be edited or deleted. A case says when it was last withdrawn, so any correction that a trainee could have missed has a date.
- A saved difference or range goes only when a supervisor chooses to remove it, or its sale or feature. A sale or a feature that's kept after a clash has the differences and ranges that it had in the chosen version.

### Downloads

- Every figure in a file is the one that the app has for that work, and nothing that anyone typed runs as a formula. Downloading changes nothing, and loses no unsaved typing.
- A trainee's file has only their own work, as last saved, with no ranges, believable values, errors, scores or verdict until they hand in. A supervisor's has every attempt, and no trace of anyone else.

## Other rules that a user would notice

### Typing

- A case has up to 6 sales and 25 features. Titles, addresses and details take up to 80 characters, and notes, reasoning and feedback up to 5,000.
- Money is in whole dollars, up to $999,999,999. It can be typed as 5000, 5 000, +5,000, -$5,000 or (5,000), and a misplaced comma, space or dollar sign is refused. A weight is a whole percent from 0 to 100, typed as 60 or 60%.
- Unsaved typing in a worksheet or a case is kept on the device through a reload, and erased at a sign-out.
- Cancel, in a case's editor or beside Save feedback, asks first if anything is unsaved. Typing that's only listed, to copy, stays until its own Discard is pressed.

### Writing and publishing a case

- A large error is $5,000 unless the supervisor changes it. A copy's title gets " (copy)" after it, if that fits.
- A draft may leave both ends of a range blank, and its screen says what it lacks. A case that stops asking for weights keeps its finished weight ranges, unused and unseen by trainees. An unfinished one goes back to what was saved, whoever turned weights off.
- If one supervisor removes a sale or a feature while another changes it or one of its saved differences, the later to save is asked which to keep. Keeping a difference keeps its sale and feature.
- A draft's screen names the published cases that it has ranges in common with, and each of those ranges. Any advice to make a copy says that it needs new ones. Reopening an old case that has ranges in common gives a warning, and once it's withdrawn it needs new ones too.
- A case closes at its deadline, if it has one, or when a supervisor closes it. It can be reopened, and until then no worksheet can be saved.
- Deleting a case that was ever published warns that any saved worksheets go with it, whether or not there are any. A copy that was never published gets no such warning.

### Worksheets

- A worksheet can be saved with blanks, and with weights of any total. Until every sale has a weight and they total 100, it shows their total and no final value.
- A supervisor can withdraw a case to correct it. Worksheets keep what was saved in the fields that remain, and one that stayed open keeps its unsaved typing in them too. If only fields were removed, the next Save for later or Hand in goes straight through.
- After a correction, every trainee is told to check any earlier work, on the worksheet and as they hand in. They aren't told what changed, or whether anything did.
- The worksheet and the report give each sale's gross and net adjustments, in dollars and as percentages of its price. Those are to one decimal, with halves away from zero, and 0.0% has no sign.
- At 1,280 pixels wide, the worksheet shows six sales without scrolling sideways.

### Reports and results

- A believable value that's right for neither the right nor the wrong reasons is "Believable, with errors". Its explanation says whether adjustments, weights or both were outside their ranges.
- An adjustment is labeled "Wrong direction" if it adds where its whole range subtracts, or the other way round.
- A weighting score appears beside each score, and a class's average one is to the nearest point. The report charts each weight's error, and the class's results count each sale's low, in-range and high weights.
- A trainee's errors by feature, and the count on a case's card, leave out weights. Features of different cases count as one if they have the same name, in capitals or not.
- An attempt has one piece of feedback. Any supervisor can rewrite it, and saving it blank removes it.
- A case's "Not handed in" list has every trainee who isn't disabled, even one who hasn't accepted their invitation.

### Files

- Every published case has a Download button on the worksheet, the report and the class's results. A supervisor gets the class's file from each.
- A file is CSV in UTF-8, with a byte-order mark, and is named by as much of its case's title as fits in 200 bytes. Its columns are Trainee, Sale, Item, Entered, Low, High, Error, Score, Weighting score and Verdict. Numbers are plain, a low's Error is negative, and a cell with nothing to show is empty.
- Each sale has a line for each of its differences, in the order of the features, and then one for any weight. A trainee's last line is their final value, against the believable values, and only it has the scores and the verdict. A worksheet's file has every line, even if nothing is saved, and its final value is the worksheet's own, in which a blank amount counts as 0.
- Trainees are in order of name, ignoring capitals, with É among the Es and "Ann 2" before "Ann 10". Each one's lines stay together.
- Text that a spreadsheet would run or change, such as =1+1 or 007, gets a ' before it. So does a formula straight after a comma or a semicolon.
