# Right for the Right Reasons

Trainee appraisers value a practice house, and the marking exposes mistakes that happened to cancel each other out. It's a web app with its own server, written in Stet.

- **A supervisor** writes a case, with an acceptable dollar range for each adjustment, and publishes it. A case can also ask for weights, with an acceptable range for each sale's. They then see everyone's score against their final value, which adjustments gave trouble, and each attempt, on which they can leave feedback.
- **A trainee** fills in a comparison grid and hands it in. Only then do they see the ranges, and a chart of how far each adjustment fell above or below its own. A believable value that hides large highs and lows is marked *right for the wrong reasons*. Large highs and lows are also pointed out in a value that misses, and in any one sale. If the case asks for weights, the final value is the weighted average. The weights get a score of their own, and a believable value that only they rescued is right for the wrong reasons too. Their progress screen shows which features they get most wrong.
- **Either** can download a published case's work as a CSV file. A trainee's has their own, without the ranges until they hand in, and a supervisor's has the class's attempts.

NOTES.md has the rules, and what was decided where the brief is silent.

## Copies need new ranges

Handing in a case shows a trainee its ranges. So a copy, or a second use of the sample, can't be published while it still has a range of another published case. Weight ranges count too, if both cases ask for weights. That has limits:

- **The app can't tell that a range was retyped or barely changed.** A range that's moved by a dollar or a point counts as new, and so does the same range typed into a new case, difference or sale. It's up to the supervisor to choose ranges that the old ones don't give away.
- A typing mistake in a case that has an attempt stays, since a corrected copy would need new ranges too.
- Cases that were published with ranges in common before this rule stay published, and a trainee can still read one's ranges in the other.

## Trainees' names

A trainee's name stays as it was invited. Once they've joined, neither they nor a supervisor can change it. Two trainees with the same name can't be told apart in a class's file, and a name that begins with a space comes first there and under People. So check each name as you invite them.

## Deleting an old draft

Deleting a case that was once published warns that its saved worksheets go with it. The first release didn't record withdrawals, so a case that was last withdrawn under it is deleted without that warning.

## Starting it

It needs Node 22.15 or later.

    ADMIN_EMAIL=you@example.com ADMIN_PASSWORD=choose-a-password stet run --watch

Sign in at http://127.0.0.1:8081, press **Start from the sample**, and publish that case. Then invite a trainee under **People**. Their link is printed in the terminal, in place of being mailed. People join only by invitation, so without those two settings a new server starts, but nobody can sign in. Any admin can demote or disable another.

To check a change, run `stet prove --thorough` and `stet test --thorough --scripts`. The tests also need Chromium and Python 3.

## What's proved

These limits apply to all of it:

- The proofs cover the server's calls, from their arguments to their results. They don't cover the page, even where it uses the same arithmetic.
- They take Stet's store, its sign-in and its sending of calls on trust, and say nothing of panics or timing.
- Where a report, a class's results or a file is promised, that assumes that the saved attempts and ranges can be read.

**The marking** (share/marking.stet)
- An adjustment has no error just when it's inside its range. The score adds up the distances outside, so it's $0 only if there's no error.
- A sale or a whole attempt is marked as having large errors that cancel just when its highs and its lows each reach the case's figure for a large error.
- Without weights, the final value is the average adjusted price. It's right for the wrong reasons just when it's believable and large errors cancel.
- Naming the worst high and low is only tested.

**Weights** (share/weights.stet, share/weighted_marking.stet). Weights are *acceptable* when each is in its range and they total 100.
- The final value is the weighted average, to the nearest dollar.
- Believable values run from the least to the most that in-range adjustments and acceptable weights can give.
- An attempt is right for the right reasons just when its weights are acceptable and every adjustment is in range. Its value is then always believable.
- No weight changes the dollar score, the highs or the lows. The weighting score adds up the points by which weights are outside their ranges.
- A believable value is right for the wrong reasons just when large errors cancel or the weights rescued it. *Rescued* means that all acceptable weights would give too high a value, or all too low a one. The marking gives the nearest of those values.

**The report** (src/attempts.stet, src/marked_sheet.stet, src/home.stet)
- A trainee who has handed in is sent their report. It marks each difference once, under its own sale, with their saved amount and that difference's own range. It has each sale's weight and weight range just when the case asks for weights.
- A sale's lines add up to its score, and the sales' scores to the whole score.
- A trainee's list of cases, their progress and the class's results have that same marking, and leave out no attempt.
- Anyone who is signed in gets their list of cases. A trainee gets their own progress, and a supervisor gets any trainee's progress and any published case's results.
- The names and feedback beside a marking, and what's in a supervisor's list of cases, are only tested.

**The tallies** (src/tally.stet, src/review.stet, src/progress.stet)
- Highs and lows are added up apart, so neither offsets the other. A class's tallies come to the sum of its scores, and a trainee's to the sum of theirs.
- Which difference or feature an error is listed under, their order, and a class's counts of low and high weights are only tested.

**Saving and handing in** (src/practice.stet, src/marked_sheet.stet)
- A trainee can open any published case. Until they hand in, they're sent the case without its ranges, its deadline, when it was last withdrawn, and their own saved work.
- Their first hand-in of an open case is accepted if it has every amount, any weights total 100, and their screen is up to date with the case and their saved worksheet.
- Until then they can save a worksheet, even with blanks, if the case is open and their screen is up to date with what they last saved.
- What's saved is just the amounts, weights and reasoning that they sent, less any that the case doesn't ask for.
- A finished worksheet's final value is worked out as the one that it's marked at, and an amount that has left the case makes no difference. That the page passes it what was typed, shows the result and hands in those same figures is only tested.

**Downloads** (src/download.stet, src/work_rows.stet, src/spreadsheet.stet)
- Anyone who is signed in gets a file for a published case, and for no other. It keeps the secrets below.
- That the file has the right figures is only proved in these four steps:
  - Gathering the class's reports finds each attempt once.
  - Turning a report into lines gives one for every difference and any weight, with the saved figure, its own range and its error. The last line has the report's value, believable values, scores and verdict.
  - Turning a worksheet into lines gives its amounts and weights, and no range, error, score or verdict.
  - Writing a line's Trainee, Sale and Item lets no formula begin in them.
- Joining those steps is only tested. So no proof says that a file has all the right work, with no line twice and each figure in its own column. The trainees' names, the order of the lines and a worksheet's final value are only tested too.

**Writing a case** (src/authoring.stet, src/review.stet)
- A draft is saved as it was sent, with each range under its own difference or sale. A supervisor's screen for a case is sent its saved ranges.
- That a valid draft is accepted, read back for editing and copied is only tested. So is what the page sends when two supervisors' edits clash, including that a sale or a feature that's kept has its differences.

**Publishing and feedback** (src/publishing.stet, src/review.stet)
- Publishing or reopening leaves a case open, with the deadline that was sent. Closing leaves it closed, and withdrawing leaves it a draft. A refusal to publish changes nothing.
- A supervisor can publish a finished draft just when it has no range in common with a published case, if their screen is up to date and the deadline hasn't passed.
- Feedback is saved as it was typed, for that attempt's trainee, or removed if it's blank.
- When the calls other than publishing are accepted, what an unfinished draft is said to lack, and that deleting removes a case are only tested.

**Ranges in common** (src/reuse.stet, src/state.stet). These are ranges that came from a copy or the sample and are still exactly the same. "Copies need new ranges", above, says what that misses.
- No case is newly published while it has a range in common with another published case. Weight ranges count if both ask for weights.
- A supervisor is sent the titles of just those other cases, and just the differences and sales whose ranges they share. Naming those by feature and sale is only tested.

**Every change to the saved data** (src/state.stet). These rules are about changes, so they don't check what another release saved.
- No attempt is changed or removed.
- A trainee hands in only their own attempt, while the case is open, with every amount, and with any weights totaling 100.
- Only its trainee writes in a worksheet, though deleting a case can remove it.
- Only a supervisor changes a case or gives feedback.
- A published case has something to adjust and every range. If it asks for weights, it has two sales or more, and weight ranges that can total 100.
- A published case can't be edited or deleted, and one that has an attempt stays published.
- A withdrawal's time is saved, and only the next withdrawal changes it.

**Secrets** (src/secrecy.stet, src/supervisors_only.stet). A trainee's calls are listing the cases, opening one, reading a report or their progress, downloading, saving and handing in.
- No answer or refusal to those calls depends on the ranges of a case that the trainee hasn't handed in. This takes each case by itself, so it doesn't keep a range secret that another case also has.
- Nor does any depend on a draft, or on another trainee's worksheet, attempt or feedback, or on whether there is one.
- A supervisor learns nothing of someone else's worksheet from those calls, from a case's screen or results, or by deleting a case.
- A trainee who tries to write, publish or review a case always gets the same refusal.
- That the calls for accounts and people give nothing away, and that a supervisor's other calls tell nothing of a worksheet, is only tested.

**Who reads private rows** (src/access.stet)
- Apart from the rules on changes, only four functions can open ranges, worksheets, attempts and feedback.
- They give a case's ranges only to a supervisor or to someone who has handed it in, a worksheet only to its trainee, and an attempt or its feedback only to its trainee or a supervisor.

## What's only checked or tested

That only a supervisor changes a name, or sets someone else's, is checked at run time, on every change.

Everything on the page is only tested, including the reading of typed dollars and weights, the gross and net percentages, the fit of six sales, that downloading keeps unsaved typing, that Cancel asks first, and the warnings about a corrected case, reopening and deleting. So is closing and reopening cases that were already published with ranges in common, and reading data from before weights (src/earlier_data.tests). The page's figures and charts are read back, and compared with answers that were worked out by hand. Accounts and roles, screens that are out of date, people acting at once, lost replies and crashes are only tested too. src/corrections.tests and src/editing_together.tests draw what's typed and what someone else removes, and check that a field which has left the screen counts nowhere and stops nothing. src/secrecy.tests also tries the secrets through the whole server, and test/largest_case.py takes the largest case through the built one.

## Finding your way

Start with share/marking.stet and share/weighted_marking.stet, and then src/state.stet and src/access.stet. Most other files in src/ export what the screens in site/src/ call, but secrecy.stet, supervisors_only.stet and the files of lemmas hold only proofs. Anyone can read share/, since the page uses it too. Each .tests file sits beside what it tests, and src/fixtures.tests has the cases that they share.

The page uses Stet's look, data tables, sortable list, dialogs, menus, tabs, toasts, tooltips and icons. Stet has no part for charts, so those are plain markup. Two parts that might have fitted were left:

- **extra/data_table, for the comparison grid.** That's a form which is filled in one sale at a time, down a column. A data table's Tab order, and its cards on a phone, go by row, and the grid has nothing to sort or filter.
- **widgets/range_slider, for the ranges.** Dollar ranges are exact, with no natural least or most. A draft's weight range may be blank, which a slider can't show.

## Putting it online

Stet's pages are experimental.

For a hosting service, run `stet release --verify --target x86_64-linux-gnu` and then `stet deploy docker`, which adds a Dockerfile and out/backup. Ship everything in out/, and give it these settings. `stet doc DEPLOY BACKUPS` has the rest.
- HOST=0.0.0.0 serves other machines, and PORT is 8080 by default. HOSTS lists the names that people call it by, separated by commas, such as notes.example.com or a router's nas.lan or nas.fritz.box. The server refuses any other, apart from an address or a local name such as localhost.
- STET_BEHIND_PROXY=https says that a proxy in front of it handles TLS. With no proxy, as on a local network, set it to `none`. Passwords and cookies then travel unencrypted.
- DATA is the folder that it saves in, which has to be on a disk that lasts. After the first start, set DATA_THERE=1, so that it won't start empty if that disk is missing. Back it up with `out/backup --from FOLDER --to NEW_FOLDER`, and never with cp.
- ADMIN_EMAIL and ADMIN_PASSWORD add an admin. Use an address that's yours, since its mail can reset the password. If no admin can sign in, a new address adds another.
- SMTP is the mail relay's HOST:PORT, and SMTP_LOGIN is user:password@HOST if it needs a login. MAIL_FROM is the sender's address, and SITE_URL is where a mail's links lead.

An earlier release can't read what this one saves, so back up before upgrading from one without weights.
