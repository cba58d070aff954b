# While You're Up That Tree

A canopy station's favor board. Climbers post the trees that they're going up, with the minutes that they can spare. Researchers post wants, such as leaves from five different trees of one species. Each climb shows the wants that its tree would advance, nearest completion first. Its climber promises samples, can print the list to take up, and later marks each one collected or missed. If they posted the wrong tree, they correct it, and the samples go with the climb. Researchers watch their wants fill, check each sample in at the bench as received or rejected, and download their samples as a spreadsheet.

The spreadsheet gives each tag as it's on record, so Excel may read 0042 as a number, or MAR-12 as a date. To keep them, import the file with its Tree column as text. A cell gets an apostrophe in two cases:

- In any column, if it could run as a formula, as `=1+7` could. That's if it starts with =, @, a tab, a line break or `sep=`, or with a + or - that isn't just the sign of a number or a phone number. Such a sign also gets one after an opening quote, or after a comma, a semicolon, a tab or a line break inside the cell.
- In the columns other than Tree and Day, also if a spreadsheet would change it, as it would `007`, `3-4`, `-80` or `true`. Those columns may also double an apostrophe that was typed, as in `'007`.

NOTES.md has the rules and the limits.

## Starting it

    stet run --watch    # serves it at http://127.0.0.1:8081, and needs Node 22.15 or later
    stet test           # runs the tests, and with --scripts those in test/, which need Python 3.9
    stet prove          # proves the rules

People join only when staff invite them, so a new station begins with its first admin:

1. Start the server with the admin's address and a password of their own:

       ADMIN_EMAIL=you@example.com ADMIN_PASSWORD='a long password' stet run --watch

2. Open http://127.0.0.1:8081, and sign in with those.
3. Press your name at the top, and then People. Under "Invite someone", enter a name and an email address, choose a role, and press Invite.
4. They're mailed a link, which works for a week. They open it, choose a password, and sign in. With no mail settings, the server prints the mail instead, so copy the link from there. "Putting it online" has those settings.

Accounts from before invitations keep working. If none of them is staff or an admin, add an admin in the same way, with an address that has no account yet.

On their account screen, an admin sets the station's time zone and gives out roles. Admins can demote or disable each other. Staff can invite and disable members, and correct a tree's species.

Disabling someone, or lowering their role, withdraws each unaccepted invitation that they were the last to send. That has two limits, so look through People when you remove someone:

- An invitation that has been accepted stays, as an account of its own.
- So does one from a release that didn't keep who sent it. Delete it, or send it again, which makes you its sender.

## What's proved

These hold for every change, and are also checked before it's saved:

- The same tree never counts twice toward one want, and a tag that's on record is never given to a second tree. If an earlier release recorded a tag twice, a want that has one of those trees isn't promised the other.
- Promised work never exceeds a climb's spare minutes. That goes by the minutes that were agreed, even if the researcher has since raised them.
- Only the climber can make, withdraw or report on a climb's promises, or correct its tree. Only its owner can post or change a climb or a want. Only an admin can set the time zone.
- Only staff can change a tree's species while it has a climb. But a tree with no climb is forgotten, so its only climber can give it another species by correcting their climb to another tag and back.
- A want never has more trees that count than it asks for, and while it has any, its sample and species don't change. A received sample counts. A rejected one doesn't, though its minutes stay spent.
- When a promise is made, or its miss is undone, its want isn't closed, its researcher hasn't left, and the want asks for that sample and those minutes. Its tree is of the right species, and its climb isn't after the want's last day. That's only so at that moment: if the tree or its species is corrected later, a sample of the wrong species still counts.
- A new promise is for its climb's tree, on a day that hasn't passed. It keeps the instructions that it was made under.
- Nothing is reported before its climb's day.
- A collected or missed sample stays on record as that, with its note, until its own climber undoes the report. Meanwhile its climb isn't moved to another day or called off.
- Only a want's researcher gives or undoes its verdicts. A sample only gets one if it's collected, or unreported after its climb's day. A rejection has a note that isn't blank.
- No person, sample or species is given a blank name.
- A sample with a verdict stays on record, with its report, its notes, its tree and its day, until the verdict is undone, which erases the bench note. Staff can still correct that tree's species.
- A rejection is only undone if the want still asks for the sample that was promised, and takes its tree's species.
- When a climb's tree is corrected, all of its promises go to that tree. None is made or withdrawn, and the rest of the climb and its promises stays as it was. A promise's tree changes in no other way.
- Each change to a promise raises its revision number, which is how a verdict from an outdated screen is noticed.

These are proved of the server's answers to the page:

- Any member can open any climb. It's offered exactly the wants that its tree would advance, each once, with the number of trees still to find. Those with the fewest come first, then those that have found the most, and then the oldest.
- No climb is offered a want whose researcher has left. A past climb is offered nothing, and nor is one whose climber has left.
- A promise, a withdrawal, a report or its undo is refused only for a reason in NOTES.md, or because the screen that sent it was out of date. One that's accepted is put on the board, and changes no other promise. Editing a climb changes no promise.
- A miss or a withdrawal frees the promise's place in its want, its tree and its minutes.
- A verdict or its undo is accepted just when NOTES.md says, and only if the sample, its day, its species and its warnings are as the screen showed them. It sets or erases that sample's verdict and bench note, and changes nothing else.
- "Receive all" is accepted just when each sample that the page sends is the researcher's, unchanged, and collected with no verdict or warning. It receives those and changes nothing else. That a sample of the wrong species has a warning, and that the page sends the right samples, are only tested.
- Disabling or enabling an account records whether that person has left, and changes no promise, want, climb or tree.
- Once someone is disabled or demoted, no invitation is on record as last sent by them, and those of other senders are still on record. A promotion withdraws none. That each invitation is put on record when it's sent, and that a withdrawn one's link fails, are only tested.
- A climb that's accepted is saved with its day, minutes and note, on the tree that has the given tag and species.
- A climber's correction is accepted if their form showed the climb's present tree, none of its samples has a verdict, the species isn't blank, the tag isn't on record as another species, and no want would count the new tree twice.
- An accepted correction puts the climb on the tree that has the given tag and species. It changes no other climb, no other climb's promise and no want. The old tree is forgotten unless it has another climb. Giving the climb's own tag changes nothing.

These are proved of parts of the lists. That each screen and the spreadsheet use those parts is only tested:

- The lists of climbs and trees decide whether a tree would advance an open want just as a climb's offers do. The counts of wants that they show are only tested.
- A want whose researcher has left isn't among the open wants, or those that a tree would advance. A climb whose climber has left isn't among the planned climbs, or its tree's climbs from today on.
- A promise has the warning that its climber has left, that its researcher has, or that its instructions have changed, just when that's so and it awaits its report.

This is proved of the whole server:

- Nobody gets an account without an invitation, apart from the admin in the settings. The proof lists Stet's calls that add an account, so a new kind of call would have to be added to it.

Where the proofs stop:

- They know a tree only by the tag that its climber gave. One that's mistyped or retagged is taken for another tree, and can count again.
- Which spellings are one tag or one species, which text is blank, and what day it is at the station, are only tested. So is who can give someone a role.
- They go by the board's own record of who has left. That a start brings it up to date with accounts that an earlier release disabled is only tested.
- They end at the server's answer, and don't cover the page.
- They trust Stet's store, and that it gives a later want a larger id. A change that they call accepted is still refused if it can't be saved, as when the disk is full or it's over the size limit in NOTES.md.
- They say nothing of a call that stops on an internal error. Such a call saves nothing.
- They're about what this release saves. Of older data, a start checks just the counts, the minutes, and that nothing refers to a missing record. So if an earlier release counted one tree by two spellings of its tag, or revived a promise that it shouldn't have, those promises still count.

## What's only checked as it runs

- That calling off a climb leaves no promise or minutes behind.
- That only staff set someone else's name.
- That each change to the record of who has left agrees with their account.
- That an invitation is never put on record under anyone but its sender, and only leaves the record once it's accepted or withdrawn. Also that no change of any kind disables someone and leaves an invitation of theirs.

## What's only tested

- Everything on the page, including its totals, lists and drawings, and the spreadsheet. The printed list is read back under its print styles, but no test sees the browser's print dialog, or where the sheets break.
- That a visitor sees nothing, and that only staff see email addresses. No table is private, since members share the whole board.
- That spellings of one tag or species agree, and different ones stay apart, on generated species and on tags in several scripts. Also that the Trees screen's search and filter agree with the board about them.
- That the spreadsheet keeps each tag and has no formula, on every short text of digits, signs and separators. No test opens it in Excel.
- That the other valid changes to climbs, wants and trees are accepted.
- The server's other lists and counts, such as the board, a tree's wants, a want's candidate climbs, its stage, how many of its trees are received, collected or promised, and how many samples are waiting.
- Which samples have the warnings about their species, their sample's name, a closed want, its last day or its minutes.
- The other rules in NOTES.md, and the words of each refusal.
- That every screen's query answers within two seconds on a crowded board, of 600 climbs, 1,200 wants and 2,000 misses, and that none allocates for each pair of rows. So do "Receive all" on 500 samples, and correcting a climb that has 1,440 samples or 2,000 misses. A list still makes a quick comparison for each pair of a tree and an open want.
- That data from the release before invitations still opens, with its accounts, its disabled people and its promises' instructions. test/upgrade_to_invitations.py starts the built server on some, test/upgrade_to_verdicts.py on a want that was complete before verdicts, and test/upgrade_to_senders.py on invisible text and an invitation with no sender.
- Climbers and researchers who act at once, screens that are out of date, lost replies, crashes and restarts.

src/model.tests also compares the server with a plain model, on generated steps. Those change wants, climbs, their trees, promises, verdicts and species over several days, and disable and enable people. Some come from the wrong person. src/invitations.tests has another model, whose steps send, accept and withdraw invitations, change roles, and disable and enable people.

## Reading the code

- src/records.stet has the saved rows, and src/state.stet lists their rules, which src/rules.stet spells out. src/access.stet says who may see and do what.
- src/matching.stet decides what a tree would advance, src/demand.stet counts that for long lists, src/promises.stet makes promises, src/verdicts.stet checks samples in, and src/corrections.stet takes them to a corrected tree.
- site/src/ has a file for each screen. It uses Stet's look, data tables, dialogs, comboboxes, tabs, toasts, avatars and icons. Climbs and wants are cards in place of data tables, since their order is fixed and each has a drawing. Old and new instructions are shown whole, and not in a diff view, since a climber works from them on paper. There are no menus, since the most actions together are a climb's four, which fit on a phone and are easier to find as buttons.
- src/busy_station.tests fills a station with realistic data, for taking screenshots.

## Putting it online
Stet's pages are experimental, and `stet doc KNOWN.pages` lists their known bugs.

For a hosting service, run `stet release --verify --target x86_64-linux-gnu` and then `stet deploy docker`, which adds a Dockerfile and out/backup. Ship everything in out/, and give it these settings. `stet doc DEPLOY BACKUPS` has the rest.
- HOST=0.0.0.0 serves other machines, and PORT is 8080 by default. HOSTS lists the names that people call it by, separated by commas, such as notes.example.com or a router's nas.lan or nas.fritz.box. The server refuses any other, apart from an address or a local name such as localhost.
- STET_BEHIND_PROXY=https says that a proxy in front of it handles TLS. With no proxy, as on a local network, set it to `none`. Passwords and cookies then travel unencrypted.
- DATA is the folder that it saves in, which has to be on a disk that lasts. After the first start, set DATA_THERE=1, so that it won't start empty if that disk is missing. Back it up with `out/backup --from FOLDER --to NEW_FOLDER`, and never with cp.
- ADMIN_EMAIL and ADMIN_PASSWORD add an admin, without whom nobody can be invited to a new station. Use an address that's yours, since its mail can reset the password. If no admin can sign in, a new address adds another.
- Take a backup before upgrading, since an earlier release refuses this one's data. After an upgrade from a release without verdicts, each want that was complete is "To check in" until its researcher receives its samples.
- SMTP is the mail relay's HOST:PORT, and SMTP_LOGIN is user:password@HOST if it needs a login. MAIL_FROM is the sender's address, and SITE_URL is where a mail's links lead.
