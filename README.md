# While You're Up That Tree

This is a favor board for a rainforest canopy station, where a climber who is going up a tree anyway can bring down samples for colleagues. It's a web app with its own server, written in Stet.

A researcher posts a *want*, such as leaves from five different trees of one species. A climber posts a *climb*, with the tree's tag and the minutes that they can spare, and sees the wants that their tree would advance. They *promise* a sample, and afterwards *report* it collected or missed. The researcher then checks it in at the bench, with a *verdict* of received or rejected.

## From an empty station to a received sample

You need Stet, and Node 22.15 or later. One person can be both a researcher and a climber, so you can try this alone. Start the server from this folder, with the first admin's address and password:

    ADMIN_EMAIL=you@example.com ADMIN_PASSWORD='a long password' stet run --watch

1. **Sign in.** Open http://127.0.0.1:8081, and sign in with that address and password.
2. **Post a want.** Press "Post a want". Enter `Sun leaves` as the sample, `Ficus insipida` as the species, `2` different trees and `10` minutes per tree, and press "Post want". Its screen says "0 of 2 trees collected".
3. **Post a climb.** Press "Board", and then "Post a climb". Enter the tag `T-042`, the species `Ficus insipida` and `30` spare minutes. Leave the day as today, and press "Post climb". Sun leaves is offered under "While you're up there".
4. **Promise the sample.** Press "Promise". The climb now has "20 of 30 spare minutes free".
5. **Report on it.** Press "Collected", enter `Bag 14` as where to find it, and press "Mark collected".
6. **Check it in.** Press "Board", which says that 1 sample is waiting, and then "Check in". Press "Receive", and then "Mark received". The want now has "1 of 2 trees received".

If you now post a climb of `t42`, it isn't offered Sun leaves. That's the same tree, and a tree only counts once.

A climber can also print a climb's promises to take up the tree. If they posted the wrong tree, they press "Correct tree", and the samples go with the climb. NOTES.md has the board's rules in full.

## Inviting people

People join only when staff or an admin invite them:

1. Press your name at the top, and then "People". Under "Invite someone", enter a name and an email address, choose a role, and press "Invite".
2. They're mailed a link, which works for a week. They open it, choose a password, and sign in. With no mail settings, the server prints the mail instead, so copy the link from there.

You aren't told if the mail isn't delivered, and a name can't be changed once its invitation is accepted.

Staff can invite and disable members, and correct a tree's species. An admin also gives out roles, can demote or disable another admin, and sets the station's time zone on their account screen. Until then, days follow UTC.

Disabling someone, or lowering their role, withdraws each unaccepted invitation that they were the last to send. That has two limits, so look through People when you remove someone:

- An invitation that has been accepted stays, as an account of its own.
- So does one from a release that didn't keep who sent it. Delete it, or send it again, which makes you its sender.

## The spreadsheet

"Download CSV", on a want's screen, gives its samples as a spreadsheet. Each tag is as it's on record, so Excel may read 0042 as a number, or MAR-12 as a date. To keep them, import the file with its Tree column as text.

A cell gets an apostrophe in two cases:

- In any column, it gets one if it could run as a formula, as `=1+7` could. That's if it starts with =, @, a tab, a line break or `sep=`, or with a + or - that isn't just the sign of a number or a phone number. Such a sign also gets one after an opening quote, or after a comma, a semicolon, a tab or a line break inside the cell.
- In the columns other than Tree and Day, it also gets one if a spreadsheet would change it, as it would `007`, `3-4`, `-80` or `true`. Those columns may also double an apostrophe that was typed, as in `'007`.

## Putting it online

Stet's pages are experimental, and `stet doc KNOWN.pages` lists their known bugs.

For a hosting service, run `stet release --verify --target x86_64-linux-gnu` and then `stet deploy docker`, which adds a Dockerfile and out/backup. Ship everything in out/, and give it these settings. `stet doc DEPLOY BACKUPS` has the rest.

- HOST=0.0.0.0 serves other machines, and PORT is 8080 by default. HOSTS lists the names that people call it by, separated by commas, such as notes.example.com or a router's nas.lan or nas.fritz.box. The server refuses any other, apart from an address or a local name such as localhost.
- STET_BEHIND_PROXY=https says that a proxy in front of it handles TLS. With no proxy, as on a local network, set it to `none`. Passwords and cookies then travel unencrypted.
- DATA is the folder that it saves in, which has to be on a disk that lasts. After the first start, set DATA_THERE=1, so that it won't start empty if that disk is missing. Back it up with `out/backup --from FOLDER --to NEW_FOLDER`, and never with cp.
- ADMIN_EMAIL and ADMIN_PASSWORD add an admin, without whom nobody can be invited to a new station. Use an address that's yours, since its mail can reset the password. If no admin can sign in, a new address adds another.
- SMTP is the mail relay's HOST:PORT, and SMTP_LOGIN is user:password@HOST if it needs a login. MAIL_FROM is the sender's address, and SITE_URL is where a mail's links lead.

Take a backup before upgrading, since an earlier release may refuse this one's data. After an upgrade from a release without verdicts, each want that was complete is "To check in" until its researcher receives its samples. Accounts from before invitations keep working. If none of them is staff or an admin, add an admin with an address that has no account yet.

The server has these limits of size:

- Posts have no cap, and it sends each list whole. With 10,000 long wants and as many climbs, the board is 45 MB and takes 1.6 s.
- One save holds 64 MiB. So a correction is refused on a climb with over about 8,000 misses that all have the longest notes and instructions. So is disabling or demoting someone with over about 350,000 unaccepted invitations, until some are deleted.

## What's proved

The three rules in the brief, SPEC.md, are proved of every change that the server can make:

1. **The same tree never counts twice toward one want,** even when two climbers promise it at once.
2. **Promised work never exceeds a climb's spare minutes.** That goes by the minutes that were agreed, even if the researcher has since raised them.
3. **Only the climber can make or withdraw a climb's promises,** or report on them.

### Of every change

Like those three, these are also checked before each change is saved.

Who may do what:

- Only its owner can post or change a climb or a want, or correct a climb's tree.
- Only a want's researcher gives or undoes its verdicts.
- Only staff can change a tree's species while it has a climb. But a tree with no climb is forgotten, so its only climber can give it another species by correcting their climb to another tag and back.
- Only an admin can set the time zone.

Wants, trees and names:

- A want never has more trees that count than it asks for. A received sample counts, and a rejected one doesn't, though its minutes stay spent.
- While any tree counts toward a want, its sample and its species don't change.
- A tag that's on record is never given to a second tree. If an earlier release recorded a tag twice, a want that has one of those trees isn't promised the other.
- No person, sample or species is given a blank name.

Promises and reports:

- A new promise is for its climb's tree, on a day that hasn't passed. It keeps the instructions that it was made under.
- When a promise is made, or its miss is undone, it suits its want. The want isn't closed, its researcher hasn't left, and it asks for that sample, those minutes and that species, on that day. If the tree or its species is corrected later, a sample of the wrong species still counts.
- Nothing is reported before its climb's day.
- A report and its note stay on record until the climber undoes it. Meanwhile the climb isn't moved to another day or called off.
- Each change to a promise raises its revision number, which is how a verdict from an outdated screen is noticed.

Verdicts and corrections:

- A sample only gets a verdict if it's collected, or unreported after its climb's day. A rejection has a note that isn't blank.
- A sample with a verdict keeps its report, its notes, its tree and its day until the verdict is undone, which erases the bench note. Staff can still correct that tree's species.
- A rejection is only undone if the want still asks for the sample that was promised, and takes its tree's species.
- When a climb's tree is corrected, all of its promises go to that tree, and nothing else about them or the climb changes. A promise's tree changes in no other way.

### Of the server's answers

Climbs and their offers:

- A climb that's accepted is saved with its day, minutes and note, on the tree that has the given tag and species. Editing a climb changes no promise.
- Any member can open any climb. It's offered exactly the wants that its tree would advance, each once, with the number of trees still to find, and nearest completion first.
- A want whose researcher has left is never offered. A past climb is offered nothing, and nor is one whose climber has left.

Promises and verdicts:

- A promise, a withdrawal, a report or its undo is refused only for a reason in NOTES.md, or because its screen was out of date. One that's accepted is put on the board, and changes no other promise.
- A miss or a withdrawal frees the promise's place in its want, its tree and its minutes.
- A verdict or its undo is accepted just when NOTES.md says, and only if the sample's revision, day, species and warnings are as the screen showed them. It changes that sample's verdict and bench note, and nothing else.
- "Receive all" is accepted just when each sample that the page sends is the researcher's, unchanged, and collected with no verdict or warning. It receives those, and changes nothing else.

Correcting a climb's tree:

- Its climber's correction is accepted if their form showed the climb's present tree, none of its samples has a verdict, the species isn't blank, the tag isn't on record as another species, and no want would count the new tree twice.
- The climb is then on the tree that has the given tag and species, and no other climb, no other climb's promise and no want has changed. The old tree is forgotten unless it has another climb. Giving the climb's own tag changes nothing.

Accounts:

- No part of the server gives anyone an account without an invitation, apart from the admin in the settings. The claims list Stet's calls that add an account, so a new kind of call would have to be added to them.
- Disabling or enabling an account records whether that person has left, and changes no promise, want, climb or tree.
- Once someone is disabled or demoted, no invitation is on record as last sent by them, and other senders' are still on record. A promotion withdraws none.

### Of parts of the lists

That each screen and the spreadsheet use these parts is only tested.

- The lists of climbs and trees decide whether a tree would advance an open want just as a climb's offers do.
- A want whose researcher has left isn't among the open wants, or those that a tree would advance. A climb whose climber has left isn't among the planned climbs, or its tree's climbs from today on.
- A promise has the warning that its climber has left, that its researcher has, or that its instructions have changed, just when that's so and it awaits its report.

### Where the proofs stop

- They know a tree only by the tag that its climber gave. One that's mistyped or retagged is taken for another tree, and can count again.
- They end at the server's answer, and don't cover the page.
- They trust Stet's store, and that it gives a later want a larger id. A change that they call accepted is still refused if it can't be saved, as when the disk is full or it's over 64 MiB.
- They say nothing of a call that stops on an internal error. Such a call saves nothing.
- They're about what this release saves. Of older data, a start checks just the counts, the minutes, and that nothing refers to a missing record. So if an earlier release counted one tree by two spellings of its tag, or revived a promise that it shouldn't have, those promises still count.

## What's only checked as it runs

The server refuses to save a change that breaks one of these, but none is proved:

- Calling off a climb leaves no promise or minutes behind.
- Only staff set someone else's name.
- Each change to the record of who has left agrees with their account.
- An invitation is never put on record under anyone but its sender, and only leaves the record once it's accepted or withdrawn.
- No change of any kind disables someone and leaves an invitation of theirs.

## What's only tested

The proofs rely on these, which are only tested:

- Spellings of one tag or species agree, and different ones stay apart. That's tried on generated species, and on tags in several scripts.
- Invisible text counts as blank, and the station's day follows its time zone.
- A start brings the record of who has left up to date with accounts that an earlier release disabled.
- Each invitation is put on record when it's sent, and a withdrawn one's link fails.

So are these:

- **The page.** That includes its totals, lists and drawings, the samples that "Receive all" sends, and the Trees screen's search and filter. The printed list is read back under its print styles, but no test sees the print dialog, or where the sheets break.
- **The spreadsheet.** It keeps each tag and has no formula, on every short text of digits, signs and separators. No test opens it in Excel.
- **Access.** A visitor sees nothing, only staff see email addresses, and only an admin gives out roles. No table is private, since members share the whole board.
- **The server's other answers.** Those are its other lists, counts and warnings, a want's stage, its accepting the other valid changes, the words of each refusal, and the rest of NOTES.md.
- **Speed.** On a board of 600 climbs, 1,200 wants and 2,000 misses, every screen's query answers within two seconds. So do "Receive all" on 500 samples, and correcting a climb that has 1,440 samples or 2,000 misses. No query allocates for each pair of rows, though a list makes a quick comparison for each pair of a tree and an open want.
- **Upgrades.** The scripts test/upgrade_*.py start the built server on data from four earlier releases.
- **Things going wrong.** The tests have people who act at once, screens that are out of date, lost replies, crashes and restarts.

Two tests compare the server with a plain model, on generated steps. src/model.tests has one for the board, and src/invitations.tests has one for invitations and roles.

## Working on the code

    stet test              # runs the tests
    stet test --scripts    # also runs those in test/, which need Python 3.9
    stet prove             # proves the rules

The server is in src/, the page is in site/, and share/ has what both of them use. AGENTS.md says what to watch for in a change.

| To find | Read |
|-|-|
| The saved rows | src/records.stet |
| The rules for every change | src/state.stet, which lists them, and src/rules.stet, which spells them out |
| Who may see and do what | src/access.stet |
| Wants, climbs and the record of trees | src/wants.stet, src/climbs.stet and src/trees.stet |
| What a tree would advance | src/matching.stet, and for long lists src/demand.stet |
| Promises, reports and verdicts | src/promises.stet and src/verdicts.stet |
| Correcting a climb's tree | src/corrections.stet |
| Invitations, roles and people who have left | src/invitations.stet and src/people.stet |
| The screens | site/src/, which has a file for each |
| The tests' helpers | src/scenes.tests and src/scene_users.tests |
| A station with realistic data, for screenshots | src/busy_station.tests |

The page uses Stet's look, data tables, dialogs, comboboxes, tabs, toasts, avatars and icons. Climbs and wants are cards in place of data tables, since their order is fixed and each has a drawing. Old and new instructions are shown whole, and not in a diff view, since a climber works from them on paper. There are no menus, since the most actions together are a climb's four, which fit on a phone and are easier to find as buttons.
