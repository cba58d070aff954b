# Reviews

## January 8, 2027, after "Correct the tree on a climb"

I ran the built server, by its calls and in Chromium. I tried:

- Odd tags, species, dates and time zones, in the forms, the addresses and the spreadsheet.
- Visitors, staff who reach above their rank, and invitations that are repeated or disabled.
- Twelve callers at once, who promised, reported, corrected and gave verdicts through three kills of the server. No tree counted twice, and the minutes added up. A data file that was cut short stopped the start, with a clear message.
- Double clicks, reloads, forms that were open while someone else saved, a printed list of seven sheets in dark mode, and a board of 5,000 climbs and 1,000 wants.

I didn't try backups, a real mail relay or an upgrade.

### Bugs

Both are small.

1. **The spreadsheet changes a tag that looks like a number.**
   - Input: post a climb of `0042`, promise a sample, and download the want's spreadsheet.
   - Right answer: the Tree cell is `0042`. README.md says that the spreadsheet "leaves each tag as it is", and that importing the column as text keeps it.
   - What it did: the cell is `'0042`. So are `'042`, `'1-23`, `'3.5`, `'12/3` and `'1,234`, while `12` and `MAR-12` are left alone. The apostrophe is in the file, so those rows won't match the station's own list of tags.

2. **"Correct tree" replaces a species that the climber typed with the old tree's.**
   - Input: Ann's climb is of T-41, Ficus insipida. She opens "Correct tree", and types T-15 and Ficus insipida. Before she saves, staff correct T-41 to Ficus maxima.
   - Right answer: her Species field keeps Ficus insipida, which she typed for another tree. NOTES.md says that the form "only replaces one that the climber has typed if they pick that tree from its suggestions".
   - What it did: the field turned to Ficus maxima. Her first Save was stopped, with "This changed while you were editing" at that field. Her second put T-15 on record as Ficus maxima.

### For the owner to decide

I saw each of these. None breaks a rule as it's written, but each could hurt someone.

1. **Should a refused correction leave one tree counted twice?** This is the open question in NOTES.md. Cy wants two trees. Ann posts T-41 but collects from T-14, which Bo has promised. Her correction is refused, and tells her to withdraw the sample or mark it missed, though it's in the fridge. If she leaves it, Bo collects too, "Receive all" takes both, and the want is Complete with two samples from T-14. Cy gets no warning.
2. **Should a rejection be able to block a correction for good?** A correction needs every verdict undone, but an undo can itself be refused. Cy rejects Ann's sample, and then renames the want from "Leafs" to "Leaves". Now neither the undo nor the correction can ever be accepted, so that climb's samples all keep the wrong tree. It's also blocked while the rejected sample's tree is of another species, while another promise has taken its place, or while the researcher who gave any verdict is disabled.
3. **Should a climber be able to undo staff's correction of a species?** Staff correct a tree to Ceiba pentandra, so Ann's sample of Ficus insipida gets a warning. As the tree's only climber, she corrects her climb to a made-up tag and back, as Ficus insipida. The warning goes, and nothing shows that it was there. NOTES.md allows this, but also says that only staff and admins can correct a species.
4. **Should a click outside a dialog throw away what's typed?** It closed "Edit this want" with rewritten instructions, and "Reject" with a bench note. Nothing asked first, and the text wasn't there when they were opened again.
5. **Do any of the station's tags meet these cases?** `7.5` and `7.05` are one tree, as are `A-9` and `A-9+`, so the second is refused. `1234` and `1,234` are two trees, as are `T-500` with a Latin T and with a Cyrillic one, so both count toward one want.
6. **Should a slip on "Missed" always be undoable?** Once the want is closed or its minutes have changed, the undo is refused, even if the sample was really collected.
7. **Should someone who has left hold a tree for up to a year?** A disabled climber's promise, 300 days ahead, can't be rejected before that day, and nobody else can promise that tree.
8. **Should a researcher be able to raise a promised sample's minutes?** A climb with 10 spare minutes kept its promise when the want went from 10 to 60. There's a warning, but the climb is no longer within its minutes in fact.

## January 8, 2027, a second review of the same code

I looked where the review above didn't, with the built server and Chromium. I tried:

- Mail through a small SMTP relay on the same machine: wrong settings, odd addresses, a refused address among good ones, and a relay that was down across a restart. Links for people who had been withdrawn or disabled weren't sent, or didn't work.
- README.md's steps for a new station, and ADMIN_EMAIL for an account that's taken, invited or disabled.
- An upgrade from the first release's data, with trees that it had recorded twice, and one from the release before verdicts, with pages left open. Nothing was lost. Both older releases refused to start on the new data, and a second server refused a folder that was in use.
- Six screens left open over the station's midnight, and devices in other time zones.
- Reports and promises with the network or the server down, a session that ended in the middle of a form, and a second account on one device.
- The tables' sorting, paging, search and filter, markup in names and notes, and typing a tag among 5,000 trees.

I didn't try a relay with TLS, or backups: `stet deploy docker` needs a tool that this copy of Stet doesn't have, so there was no out/backup.

### Bugs

Both are small, and on the Trees screen. Neither affects what's offered, counted or saved.

1. **The Species filter splits one species by its spellings, and so hides trees.**
   - Input: post climbs of T-041 as `Ficus insipida`, T-042 as `ficus insipida`, T-043 as `Ficus insipida` with a space after it, and T-044 as `Ficus Insipida`. On Trees, press Species, and tick "Ficus insipida".
   - Right answer: one choice, which shows all four trees. NOTES.md says that "species are compared without case, extra spaces or invisible characters".
   - What it did: there were four choices, two of which looked the same. Each showed one tree.

2. **The search doesn't find a tree by other spellings of its tag.**
   - Input: with T-042 on record, search Trees for `t42`, `T-42` or `T042`.
   - Right answer: T-042. NOTES.md says that "T-042", "t42" and "T 42" are one tree, and the climb form finds a tree by such spellings.
   - What it did: "No results", as if the tree had never been posted. `T 42` and `42` did find it.

### For the owner to decide

I saw each of these. None breaks a rule as it's written.

1. **Should a collected sample keep the warning that its instructions have changed?** Ann promises under "Dry in silica", and Cy rewrites that as "Keep in ethanol". Once Ann marks it collected, the warning goes, as you asked. But that was before samples were checked in. Cy's screen now shows only the new text and "1 collected with no warning", "Receive all" takes the sample, and the spreadsheet doesn't say which instructions it was promised under.
2. **Should a climber be able to put right a climb's day?** Ann went up yesterday, for a climb that's posted for later this week. Her report is refused with "If you went up early, change its day first", and yesterday is refused with "That day has already passed". So she can only report under a wrong day, which is the one in the spreadsheet.
3. **Should disabling someone end the invitations that they sent?** An admin invited a second address as an admin, and was then disabled. The link still worked, and the new account disabled the admin who had removed them.
4. **Should staff be told that an invitation wasn't delivered?** When the relay refused the address, or lacked the TLS that its login needs, Invite still succeeded. People lists a refused address as "invited", like any other.
5. **Should a name be correctable?** Once someone has accepted their invitation, nobody can change the name that staff typed, which is on every climb and in the spreadsheets. The admin from the settings is always "Admin".
6. **Should the spreadsheet put an apostrophe before a note such as `-80 freezer`?** The cell is `'-80 freezer`. That stops a note from running as a formula, but README.md doesn't mention it.
