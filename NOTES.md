# Notes

## Open questions

- **Should every old draft get the warning about saved worksheets?** The first release didn't record withdrawals, so a case that was last withdrawn under it looks like a draft that was never published, and is deleted without that warning. Looking for its worksheets would tell a supervisor that there are some. Warning of every old draft would cover it, but would also warn of drafts that were never published.

## Rules that always hold

### Who may see and do what

- A **visitor** sees only the sign-in form.
- A **trainee** sees the published cases, and their own worksheets, attempts and feedback. They see nothing of another trainee's, and can't tell that a draft exists.
- A **supervisor** writes, publishes and closes cases, sees every range and every attempt that's been handed in, gives feedback, and invites trainees. They can't hand in an attempt.
- An **admin** is a supervisor who also gives out roles.
- People join only by invitation. Otherwise a trainee could hand in nonsense from a second account, and read the ranges there.
- One server is one office, whose supervisors share its cases and trainees.
- Nobody but its trainee learns anything of a worksheet that hasn't been handed in, not even that there is one.
- A supervisor can change their own name, but a trainee can't.

### Marking

- An adjustment inside its range has no error. Both ends are inside.
- Any other adjustment's error is its distance from the nearer end of its range.
- The score adds up those distances. A high never offsets a low, so only an attempt with every adjustment in range scores $0.
- Each difference is marked once, by the trainee's amount for it and its own range. The sales' scores add up to the whole score.
- Highs don't offset lows in a class's errors or a trainee's progress either.
- The final value is the plain average of the adjusted sales, to the nearest dollar.
- A value is believable when it's between the one that all the ranges' low ends give and the one that all their high ends give.
- The supervisor sets each case's figure for a large error.
- A sale or a whole attempt is pointed out for large errors that cancel just when its highs and its lows each add up to that figure, whether or not its value is believable. So several small lows that hide one big high count too.

### Attempts

- A trainee has one attempt at each case.
- A trainee sees a case's ranges only after handing in their attempt at it.
- Nobody can change or remove an attempt that's been handed in.
- A trainee hands in only in their own name, while the case is open, and with an amount for every adjustment.
- A hand-in that meets those conditions, from a screen that's up to date, is accepted and saves just what was entered.
- Only its trainee can write in a worksheet.
- Only a supervisor gives feedback, and only on an attempt that's been handed in.

### Cases

- Only a supervisor can change a case or its ranges.
- A published case has at least one adjustment to make and a range for each, and no range's low end is above its high end.
- No case is newly published while another published case, open or closed, has a range in common with it. A refusal changes nothing.
- A case and its ranges can be edited or deleted only while it's a draft.
- A case says when it was last withdrawn, so any correction that a trainee could have missed has a date.
- Once someone has handed in, a case can't go back to being a draft. So a marking never changes.

## Other rules that a user would notice

- A case has up to 6 sales and 25 features.
- Money is in whole dollars, up to $999,999,999. It can be typed as 5000, 5 000, +5,000, -$5,000 or (5,000). A misplaced comma, space or dollar sign is refused.
- Titles, addresses and details take up to 80 characters. Notes, reasoning and feedback take up to 5,000.
- A large error is $5,000 unless the supervisor changes it.
- An attempt whose large errors cancel is "Right for the wrong reasons" if its value is believable, and otherwise "Too high" or "Too low". Either way, its explanation gives both totals, and names the worst high and the worst low.
- An adjustment is labeled "Wrong direction" if it adds where its whole range subtracts, or the other way round.
- A case closes at its deadline, if it has one, or when a supervisor closes it. It can be reopened.
- Closing a case doesn't show its ranges to those who haven't handed in, and they can't save their worksheets while it's closed.
- Until someone hands in, a supervisor can withdraw a case to correct it. Saved worksheets are kept, unless the case is then deleted.
- The question before deleting a case that was ever published says that any saved worksheets go with it, whether or not there are any. A draft that was never published gets no such warning, even if it's a copy of one that was.
- A correction keeps the amounts that trainees have saved. Once the case is published again, every trainee is told to check any earlier work, on the worksheet and as they hand in. They aren't told what changed, or whether anything did.
- A supervisor who is made a trainee may try any case, even one whose ranges they saw.
- A copy starts with its original's ranges, and each use of the sample with the sample's. Two cases have a range in common if that difference still has the same two ends in both. Drafts don't count against each other.
- A draft's screen names the published cases that are in its way, and each adjustment that needs a new range, by feature and sale. Any advice to make a copy says that it needs new ranges.
- Cases that an earlier release published with ranges in common stay published. They can be closed and reopened, with a warning. One that's withdrawn is a draft like any other, and needs new ranges.
- An attempt has one piece of feedback. Any supervisor can rewrite it, and saving it blank removes it.
- A trainee's progress counts features of different cases as one if they have the same name, in capitals or not.
- A case's "Not handed in" list has every trainee who isn't disabled, even one who hasn't accepted their invitation.
- Unsaved typing in a worksheet or a case is kept on the device through a reload, and erased at a sign-out. If a correction removes a difference that had an unsaved amount, the worksheet's typing is only listed, to copy.
