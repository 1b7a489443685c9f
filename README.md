# Right for the Right Reasons

Trainee appraisers value a practice house, and the marking exposes mistakes that happened to cancel each other out. It's a web app with its own server, written in Stet.

- **A supervisor** writes a case, with an acceptable dollar range for each adjustment, and publishes it. A case can also ask for weights, with an acceptable range for each sale's. They then see everyone's score against their final value, which adjustments gave trouble, and each attempt, on which they can leave feedback.
- **A trainee** fills in a comparison grid and hands it in. Only then do they see the ranges, and a chart of how far each adjustment fell above or below its own. A believable value that hides large highs and lows is marked *right for the wrong reasons*. Large highs and lows are also pointed out in a value that misses, and in any one sale. If the case asks for weights, the final value is the weighted average. The weights get a score of their own, and a believable value that only they rescued is right for the wrong reasons too. Their progress screen shows which features they get most wrong.
- **Either** can download a published case's work as a CSV file. A trainee's has their own, without the ranges until they hand in, and a supervisor's has the class's attempts.

NOTES.md has the rules, and what was decided where the brief is silent.

## Copies need new ranges

Handing in a case shows a trainee its ranges. So a copy, or a second use of the sample, can't be published while it still has a range of another published case. Weight ranges count too, if both cases ask for weights. That has limits:

- **The app can't tell that a range was retyped or barely changed.** A range that's moved by a dollar or a point counts as new, and so does the same range typed into a new case, difference or sale. It's up to the supervisor to choose ranges that the old ones don't give away.
- A typing mistake in a case that has an attempt stays, since a corrected copy would need new ranges too.
- Cases that were published with ranges in common before this rule stay published, and a trainee can still read one's ranges in the other.

## Deleting an old draft

Deleting a case that was once published warns that its saved worksheets go with it. The first release didn't record withdrawals, so a case that was last withdrawn under it is deleted without that warning.

## Starting it

It needs Node 22.15 or later.

    ADMIN_EMAIL=you@example.com ADMIN_PASSWORD=choose-a-password stet run --watch

Sign in at http://127.0.0.1:8081, press **Start from the sample**, and publish that case. Then invite a trainee under **People**. Their link is printed in the terminal, in place of being mailed. People join only by invitation, so without those two settings a new server starts, but nobody can sign in. Any admin can demote or disable another.

To check a change, run `stet prove --thorough` and `stet test --thorough --scripts`. The tests also need Chromium and Python 3.

## What's proved

- **The marking** (share/marking.stet). An adjustment has no error just when it's inside its range. The score is the sum of the distances outside, so it's $0 only if there's no error. Without weights, the final value is the average adjusted price. A sale or a whole attempt is marked as having large errors that cancel just when its highs and its lows each reach the case's figure for a large error, and without weights it's right for the wrong reasons just when its value is believable too. Showing that, and naming the worst high and low, is only tested.
- **Weights** (share/weights.stet, share/weighted_marking.stet). The final value is the weighted average, to the nearest dollar. The believable values run from the least that acceptable weights give with every adjustment at its low end, to the most with each at its high end. An attempt with acceptable weights and every adjustment in range is always believable, and no other is right for the right reasons. No weight changes the dollar score, the highs or the lows, and the weighting score adds up the points outside. A believable value is right for the wrong reasons just when large errors cancel or the weights rescued it, and the value given for a rescue is the nearest that acceptable weights reach. The page works out a worksheet's value, and the believable values on a case's own screen, with the same arithmetic, but that's only tested.
- **The report** (src/attempts.stet, src/marked_sheet.stet). A trainee who has handed in a published case is sent its report. That marks each difference once, under its own sale, with their saved amount and that difference's own range. If the case asks for weights, it has each sale's saved weight and its range too, and otherwise neither. A sale's lines add up to its score, and the sales' scores to the whole score. The case list, the class's results and a trainee's progress have that same marking, and leave out no attempt. The case list is never refused, nor is a named trainee's progress to them or a supervisor, nor a published case's results to a supervisor, so long as its attempts and ranges can be read. The names and the feedback beside it are only tested.
- **The tallies** (src/tally.stet, src/review.stet, src/progress.stet). Highs and lows are added up apart, so neither offsets the other. A class's tallies come to the sum of its scores, and a trainee's to the sum of theirs. Which difference or feature an error is listed under, and their order, is only tested. So are a class's counts of low and high weights.
- **Saving and handing in** (src/practice.stet). A trainee can open any published case, and until they hand in is sent its sheet, its deadline, when it was last withdrawn, and their own saved work. Their first hand-in of an open case is accepted if it has every amount and any weights, totaling 100, and neither the case nor their saved worksheet differs from what their form began with. The attempt has just the amounts, the weights and the reasoning that they sent, less any that the case doesn't ask for. The same goes for saving a worksheet, which may have blanks.
- **Downloads** (src/download.stet, src/work_rows.stet, src/spreadsheet.stet). Anyone who is signed in gets a file for a published case and for no other, so long as its attempts and ranges can be read. The class's is made from the report of each attempt, once each. An attempt has a line for every difference and any weight, with what was saved, its own range and its error, and a last line with the report's value, believable values, scores and verdict. No other line has any other figure. A worksheet's lines have its saved amounts and weights, and no range, error, score or verdict. No formula begins in the text that's written for a line's Trainee, Sale and Item. A worksheet's final value, the trainees' names, the order of the lines, that none is repeated, and putting them together into a file are only tested.
- **Writing a case** (src/authoring.stet). When a draft is added or edited, it has the sheet that was sent, and each difference and sale has the range that was sent with it. A case's overview has its saved ranges (src/review.stet). That a valid draft is accepted, read back and copied is only tested.
- **Publishing and feedback** (src/publishing.stet, src/review.stet). If it's accepted, publishing or reopening leaves a case open with the deadline that was sent, closing leaves it closed, and withdrawing leaves it a draft. Feedback is saved as it was typed, for that attempt's trainee, or removed if it's blank. A refusal to publish changes nothing. Telling a finished draft from an unfinished one is proved, and saying what it lacks is only tested. When the calls other than publishing are accepted, and that deleting removes a case, is only tested.
- **Ranges in common** (src/reuse.stet, src/publishing.stet, src/state.stet). No change publishes a case while another published case has the same range for the same difference, or both ask for weights and have the same range for the same sale. That's the only reason for which a supervisor's finished draft is refused, if their screen is up to date and the deadline hasn't passed. A case's overview has the titles of just those other cases, and just the differences and sales whose ranges they share. Naming those by feature and sale is only tested.
- **Every change to the saved data** (src/state.stet). No attempt is changed or removed. A trainee hands in only their own, with every amount and any weights, totaling 100, while the case is open. Only its trainee writes in a worksheet. Only a supervisor changes a case or gives feedback. A published case has something to adjust and every range, and can't be edited or deleted, and one that has an attempt stays published. If it asks for weights, it has two sales or more, and weight ranges that can total 100. A withdrawal's time is saved, and only the next withdrawal changes it. These rules are about changes, so they don't check rows that another release saved.
- **Secrets** (src/secrecy.stet). A trainee's five queries about cases, which include the download, and their saving and handing in give the same answers and refusals whatever the dollar and weight ranges are of a case that they haven't handed in. Nor do those depend on any draft, or on another trainee's worksheet, attempt or feedback, or on whether there is one. Nothing that a supervisor is sent by those five queries, or by a case's overview or results, depends on someone else's worksheet, and nor does the answer when they delete a case. A trainee who calls any export for writing, publishing or reviewing a case always gets the same refusal (src/supervisors_only.stet). These proofs cover only the exports that they name, and take each case by itself, so they don't keep a range secret that another case also has. That the exports for accounts and people give nothing away, and that a supervisor's other calls tell nothing of a worksheet, is only tested.
- **Who reads private rows** (src/access.stet). Apart from the rules, only four functions can open ranges, worksheets, attempts and feedback. They give ranges only to a supervisor or to someone who has handed in, a worksheet only to its trainee, and an attempt or its feedback only to its trainee or a supervisor.

The proofs run from an export's arguments to its result. They take Stet's store, its sign-in and its sending of calls on trust, and say nothing of panics or timing.

## What's only checked or tested

That only a supervisor changes a name, or sets someone else's, is checked at run time, on every change.

Everything on the page is only tested, including the reading of typed dollars and weights, the gross and net percentages, the fit of six sales, that downloading keeps unsaved typing, and the warnings about a corrected case, reopening and deleting. So is closing and reopening cases that were already published with ranges in common, and reading data from before weights (src/earlier_data.tests). The page's figures and charts are read back, and compared with answers that were worked out by hand. Accounts and roles, screens that are out of date, people acting at once, lost replies and crashes are only tested too. src/secrecy.tests also tries the secrets through the whole server, and test/largest_case.py takes the largest case through the built one.

## Finding your way

Start with share/marking.stet and share/weighted_marking.stet, and then src/state.stet and src/access.stet. Most other files in src/ export what the screens in site/src/ call, but secrecy.stet, supervisors_only.stet and the files of lemmas hold only proofs. Anyone can read share/, since the page uses it too. Each .tests file sits beside what it tests, and src/fixtures.tests has the cases that they share.

The page uses Stet's look, data tables, sortable list, dialogs, menus, tabs, toasts, tooltips and icons. Stet has no part for charts, so those are plain markup. Two parts that might have fitted were left:

- **extra/data_table, for the comparison grid.** That's a form which is filled in one sale at a time, down a column. A data table's Tab order, and its cards on a phone, go by row, and the grid has nothing to sort or filter.
- **widgets/range_slider, for the ranges.** Dollar ranges are exact, with no natural least or most. A draft's weight range may be blank, which a slider can't show.

## Putting it online

Stet's pages are experimental.

For a hosting service, run `stet release --verify --target x86_64-linux-gnu` and then `stet deploy docker`, which adds a Dockerfile and out/backup. Ship everything in out/, and give it these settings. `stet doc DEPLOY BACKUPS` has the rest.
- HOST=0.0.0.0 serves other machines, and PORT is 8080 by default. HOSTS lists the names that people call it by, separated by commas, such as notes.example.com or a router's nas.lan or nas.fritz.box. The server refuses any other, apart from an address or a local name such as localhost.
- STET_BEHIND_PROXY=https says that a proxy in front of it handles TLS. With no proxy, as on a local network, set it to `none`. Passwords and cookies then travel unencrypted.
- DATA is the folder that it saves in, which has to be on a disk that lasts. After the first start, set DATA_THERE=1, so that it won't start empty if that disk is missing. Back it up with `out/backup --from FOLDER --to NEW_FOLDER`, and never with cp.
- ADMIN_EMAIL and ADMIN_PASSWORD add an admin. Use an address that's yours, since its mail can reset the password. If no admin can sign in, a new address adds another.
- SMTP is the mail relay's HOST:PORT, and SMTP_LOGIN is user:password@HOST if it needs a login. MAIL_FROM is the sender's address, and SITE_URL is where a mail's links lead.

An earlier release can't read what this one saves, so back up before upgrading from one without weights.
