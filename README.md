# Right for the Right Reasons

This web app teaches trainee appraisers to work out what a house is worth, and shows them when they were only right by luck.

An appraiser starts from the prices that similar houses sold for, and adjusts each price for the ways in which that house differs. If one had a smaller garage, they add what the extra space is worth. The average of the adjusted prices is the *final value*. The trouble is that adding far too much for a garage, and taking off far too much for a basement, can still give a good value.

So a supervisor writes a practice *case*, with a hidden range of acceptable dollars for each adjustment. A trainee has one attempt at it, and then sees how far each adjustment was above its range (a *high*) or below it (a *low*). Their score adds up those distances, so $0 is perfect. A case can also ask for *weights*, which say how much each sale should count in the average.

## Trying it

You need Stet, the language that it's written in, and Node 22.15 or later. Start the app from this folder:

    ADMIN_EMAIL=you@example.com ADMIN_PASSWORD=choose-a-password stet run

1. Once it says `ready 8080`, open http://127.0.0.1:8080, and sign in with that address and password. You're an admin, which makes you a supervisor too.
2. Press **Start from the sample**, then **Publish**, and then **Confirm**.
3. Under **People**, press **Invite someone**, enter Ann and ann@example.com, and press **Invite**. Her link is printed in the terminal, in place of being mailed.
4. Open that link in a private window, choose a password, and sign in as Ann.
5. Open **A ranch on Alder Court**, and type these amounts down each sale's column.

   | Sale | Amounts |
   |-|-|
   | 27 Birch Lane | 3500, 9000, 25000, -32000 |
   | 903 Harbor Road | 15000, -12000, -8000 |
   | 66 Juniper Way | 9000, -3500, -9500, 12000, 0 |

6. Press **Hand in**, and then **Hand in for marking**.

The marking says **Right for the wrong reasons**, with a score of $28,000:

> The final value of $405,833 is believable, but it hides $14,000 of highs and $14,000 of lows. The worst high is Garage at 27 Birch Lane, and the worst low is Basement at 27 Birch Lane.

A value is *believable* if adjustments inside their ranges could have given it, which here is from $400,883 to $410,783. The chart below the verdict shows each adjustment against its range.

Ann's **Progress** screen now shows which features she gets most wrong. In your own window, the case shows the class's results, and you can open her attempt to give feedback. Either of you can press **Download** to get the work as a spreadsheet. NOTES.md has the app's rules.

## What's proved, and what's only tested

The proofs cover the server's calls, from their arguments to their results. They take Stet's store, its sign-in and its sending of calls on trust, and say nothing of panics or timing. Those about reports assume that the saved attempts and ranges can be read.

- **The marking is right.** The final value, the believable values, the errors, the scores and the verdict follow the rules in NOTES.md, with or without weights. No high offsets a low.
- **Reports, progress and results have that marking of the saved work,** and leave out no attempt. Which feature or difference an error is added up under, a class's counts of weights, and the names and feedback beside a marking are only tested.
- **Work is saved as it was sent,** whether it's a worksheet, an attempt, a draft or feedback, less any field that the case no longer has. A trainee's first finished attempt from an up-to-date screen is accepted while its case is open, and the arithmetic for a finished worksheet's value gives the value that's marked. That a valid draft is accepted, copied or deleted is only tested.
- **Secrets are kept.** Nothing that a trainee's calls about cases return depends on a draft, on another trainee's work, or on the ranges of a case that they haven't handed in. Nothing that a supervisor gets from a case's screen, results or file, or by deleting it, depends on a trainee's worksheet. That the other calls, such as those for accounts and people, give nothing away is only tested.
- **Every change keeps the rules on saved data.** Only a supervisor changes a case or gives feedback. A trainee hands in only their own whole attempt, in time, and nobody can change it. A draft is only published when it's finished and has no range in common with another published case, and it can't be edited while it's published. These proofs don't check what another release saved.
- **The steps of a download are right.** Each attempt is found once, its lines have the saved figures, and no formula begins in a name. Joining those steps into a whole file is only tested.

That only a supervisor changes a name is checked on every change, as the app runs.

Everything on the page is only tested, including the believable values on a case's own screen, the naming of the worst high and low, corrections to an open worksheet, and two supervisors editing at once. So are accounts and roles, people acting at once, lost replies, crashes and data from before weights.

To run the proofs and the tests, use `stet prove --thorough` and `stet test --thorough --scripts`. The tests also need Chromium and Python 3.

## Known limits

- **A range that's retyped or barely changed counts as new.** Handing in shows a trainee the ranges, so a copy or a second sample needs new ones before it's published. But moving one by a dollar satisfies the app, and so does typing it into a new case, difference or sale. The supervisor has to choose ranges that the old ones don't give away.
- **A mistake in a case stays once someone has handed in,** and a corrected copy needs new ranges too.
- **A supervisor who is made a trainee may try any case,** even one whose ranges they saw.
- **Nobody can change a trainee's name once they've joined,** so check it as you invite them. Two with the same name can't be told apart in a class's file, and a name that begins with a space is listed first.
- **When one supervisor removes a sale or a feature that another is editing, they aren't always asked.** A difference that's new or unfinished may go with it, and so does an unsaved change to a difference if the page is reloaded before the question. If you remove one, and reload before your page hears that someone has saved a new difference in it, it comes back at your next save, which is stopped so that you can remove it again.
- **A correction that removes a field can interrupt a trainee.** If they saw the case withdrawn or had left its page, their unsaved typing may only be listed, to copy. Their next press is stopped once if they've also saved from another device, or their typing was put back from an earlier visit.
- **Data from earlier releases has two gaps.** Cases that were published with ranges in common stay published, so a trainee can read one's ranges in the other. And a draft that was last withdrawn under the first release is deleted with no warning that its saved worksheets go too.

## Finding your way

The server is in src/, and the page is in site/src/. Both use share/, so anyone can read that. Start with share/marking.stet and share/weighted_marking.stet, and then read src/state.stet for what's saved and src/access.stet for who may see it. Most other files in src/ export what the screens call, but secrecy.stet, supervisors_only.stet and the files of lemmas hold only proofs. Each .tests file sits beside what it tests, and src/fixtures.tests has the cases and steps that they share.

While you work on the page, `stet run --watch` serves it at port 8081 and swaps in your changes. A printed link still says 8080, so change that to 8081.

Two files work around the way that Stet's forms merge changes, and each begins by saying how. site/src/case_merging.stet is tested by src/editing_together.tests, and site/src/worksheet_corrections.stet by src/corrections.tests.

The page uses Stet's look and its ready-made parts, apart from two that might have fitted. The comparison grid isn't an extra/data_table, since it's filled in down a column, and that part's Tab order and phone layout go by row. Ranges don't use widgets/range_slider, since dollars are exact and have no natural least or most, and a draft's weight range may be blank. Stet has no part for charts, so those are plain markup.

## Putting it online

Stet's pages are experimental.

For a hosting service, run `stet release --verify --target x86_64-linux-gnu` and then `stet deploy docker`, which adds a Dockerfile and out/backup. Ship everything in out/, and give it these settings. `stet doc DEPLOY BACKUPS` has the rest.
- HOST=0.0.0.0 serves other machines, and PORT is 8080 by default. HOSTS lists the names that people call it by, separated by commas, such as notes.example.com or a router's nas.lan or nas.fritz.box. The server refuses any other, apart from an address or a local name such as localhost.
- STET_BEHIND_PROXY=https says that a proxy in front of it handles TLS. With no proxy, as on a local network, set it to `none`. Passwords and cookies then travel unencrypted.
- DATA is the folder that it saves in, which has to be on a disk that lasts. After the first start, set DATA_THERE=1, so that it won't start empty if that disk is missing. Back it up with `out/backup --from FOLDER --to NEW_FOLDER`, and never with cp.
- ADMIN_EMAIL and ADMIN_PASSWORD add an admin, and without them nobody can sign in to a new server. Use an address that's yours, since its mail can reset the password. If no admin can sign in, a new address adds another.
- SMTP is the mail relay's HOST:PORT, and SMTP_LOGIN is user:password@HOST if it needs a login. MAIL_FROM is the sender's address, and SITE_URL is where a mail's links lead.

An earlier release can't read what this one saves, so back up before upgrading from one without weights. Have supervisors save their drafts before any upgrade, since unsaved typing in the editor may afterward only be listed, to copy.
