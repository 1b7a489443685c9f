# Notes

## Open questions

The brief is silent on these. Each has the answer that the app gives today.

- **May two published cases have the same ranges?** Yes, after a warning. So a trainee can hand in nonsense at an original, and read its copy's ranges. Refusing would stop that, but a typing mistake in a case that has an attempt could then only be mended with new ranges.
- **May a trainee try a case twice?** No. Handing in shows them the ranges, so a second attempt would only be copying. A supervisor can copy a case and change it instead.
- **How do the adjusted sales become one final value?** It's their average, to the nearest dollar. Trainees don't weight the sales, since a weight has no range to be marked against.
- **When is a final value believable?** When it's between the value that all the ranges' low ends give and the one that all their high ends give.
- **When are errors large?** The supervisor sets a dollar figure for each case. A believable value is pointed out when the highs add up to at least that figure, and so do the lows. So several small lows that hide one big high count too.
- **When do errors cancel within one sale?** By the same test, so only if that sale's adjusted price is believable. A high of $30,000 and a low of $27,000 that leave it $1,000 out are charted, but the sale isn't pointed out. It could be whenever both are large.
- **May anyone sign up?** No, people are invited. Otherwise a trainee could hand in nonsense from a second account, and read the ranges there.
- **Does each supervisor have trainees of their own?** No. One server is one office, whose supervisors share its cases and trainees.
- **What if a supervisor is made a trainee?** They lose sight of the ranges, but may remember them. The app doesn't stop them from trying those cases. It could bar them from every case that was written before their demotion.
- **Should a correction clear the amounts that it affects?** No. They're kept, and the trainee is warned that the case was withdrawn, but isn't told what changed.
- **May deleting a withdrawn case erase trainees' saved worksheets?** Yes, and the supervisor isn't told. The app could refuse to delete a case that was ever published.

## Rules that always hold

### Who may see and do what

- A **visitor** sees only the sign-in form.
- A **trainee** sees the published cases, and their own worksheets, attempts and feedback. They see nothing of another trainee's, and can't tell that a draft exists.
- A **supervisor** writes, publishes and closes cases, sees every range and every attempt that's been handed in, gives feedback, and invites trainees. They can't hand in an attempt.
- An **admin** is a supervisor who also gives out roles.
- Nobody but its trainee sees a worksheet that hasn't been handed in.
- A supervisor can change their own name, but a trainee can't.

### Marking

- An adjustment inside its range has no error. Both ends are inside.
- Any other adjustment's error is its distance from the nearer end of its range.
- The score adds up those distances. A high never offsets a low, so only an attempt with every adjustment in range scores $0.
- Each difference is marked once, by the trainee's amount for it and its own range. The sales' scores add up to the whole score.
- Highs don't offset lows in a class's errors or a trainee's progress either.
- A believable final value that hides large errors in opposite directions is always pointed out.

### Attempts

- A trainee sees a case's ranges only after handing in their attempt at it.
- Nobody can change or remove an attempt that's been handed in.
- A trainee hands in only in their own name, while the case is open, and with an amount for every adjustment.
- A hand-in that meets those conditions, from a screen that's up to date, is accepted and saves just what was entered.
- Only its trainee can write in a worksheet.
- Only a supervisor gives feedback, and only on an attempt that's been handed in.

### Cases

- Only a supervisor can change a case or its ranges.
- A published case has at least one adjustment to make and a range for each, and no range's low end is above its high end.
- A case and its ranges can be edited or deleted only while it's a draft.
- A case says when it was last withdrawn, so any correction that a trainee could have missed has a date.
- Once someone has handed in, a case can't go back to being a draft. So a marking never changes.

## Other rules that a user would notice

- A case has up to 6 sales and 25 features.
- Money is in whole dollars, up to $999,999,999. It can be typed as 5000, 5 000, +5,000, -$5,000 or (5,000). A misplaced comma, space or dollar sign is refused.
- Titles, addresses and details take up to 80 characters. Notes, reasoning and feedback take up to 5,000.
- A large error is $5,000 unless the supervisor changes it.
- Each sale is also marked by itself, and is pointed out if its adjusted price is believable and hides large highs and lows.
- An adjustment is labeled "Wrong direction" if it adds where its whole range subtracts, or the other way round.
- A case closes at its deadline, if it has one, or when a supervisor closes it. It can be reopened.
- Closing a case doesn't show its ranges to those who haven't handed in, and they can't save their worksheets while it's closed.
- Until someone hands in, a supervisor can withdraw a case to correct it. Saved worksheets are kept, unless the case is then deleted.
- Once a withdrawn case is published again, every trainee is told to check any earlier work, on the worksheet and as they hand in. That's so even if nothing was changed.
- A copy starts with its original's ranges, and each use of the sample with the sample's. A supervisor who publishes or reopens a case is warned if another published case still has one of those. A range that's been changed, however little, or typed into a new difference, doesn't count.
- An attempt has one piece of feedback. Any supervisor can rewrite it, and saving it blank removes it.
- A trainee's progress counts features of different cases as one if they have the same name, in capitals or not.
- A case's "Not handed in" list has every trainee who isn't disabled, even one who hasn't accepted their invitation.
- Unsaved typing in a worksheet or a case is kept on the device through a reload, and erased at a sign-out. If a correction removes a difference that had an unsaved amount, the worksheet's typing is only listed, to copy.
