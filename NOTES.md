# Notes

## Rules that always hold

Who may see and do what:

- Nobody gets an account without an invitation from staff or an admin, apart from an admin named in the server's settings. An invitation can't be accepted once its last sender has been disabled or demoted, unless it's from a release that didn't keep senders.
- A visitor sees and changes nothing. Every member sees the whole board, but only staff and admins see email addresses.
- Only its climber can post, change or call off a climb, correct its tree, or make, withdraw or report on its promises. Only its researcher can post, change or close a want, or give or undo its verdicts. Staff and admins are no exception.
- Only staff and admins can correct a tree's species, and only an admin can set the time zone.

What's always true of the board:

- The same tree never counts twice toward one want, even when two climbers promise it at once, and a want never has more trees that count than it asks for.
- A tag that's on record, however it's written, is never given to a second tree. If an earlier release did so, a want that has either of the two refuses the other.
- Promised work never exceeds a climb's spare minutes.
- A sample that's withdrawn, missed or rejected counts for nothing, so its place and its tree are open again. A received one counts, even if it was never reported.
- A promise is only made, and a miss only undone, for a want that isn't closed and whose researcher hasn't left. It takes the minutes that the want asks, from a tree of the right species, on a climb that isn't after the want's last day. A new promise's climb isn't in the past, and an undone miss is still for the sample that was promised.
- A promise keeps its climb, its want, its minutes and the instructions that it was made under. While any tree counts toward a want, its sample and its species can't change.
- A promise is for the tree that its climb goes up. Correcting that tree takes all of the climb's promises with it, and changes nothing else about them or the climb.
- A sample is reported on its climb's day or later. The report stays, with its note, until its climber undoes it.
- A sample with a verdict stays as it is, with its report and its tree, until its researcher undoes the verdict. Giving or undoing one never makes or withdraws a promise, or changes a report or its minutes.
- A climb that has a report or a verdict can't be moved to another day or called off.
- Disabling or enabling an account makes, withdraws and changes no promise.
- Spellings that are one tag or one species on the board are one on the Trees screen too.
- The spreadsheet gives each tag as it's on record, unless it could run as a formula, and no cell ever does.

## Other rules

Trees and names:

- A tag is read as its runs of letters and digits, without case or leading zeros. So "T-042", "t42" and "T 42" are one tree, while "1-23" and "12-3" are two, as are "1234" and "1,234". Digits are read by their value in any script, but accents, vowel signs and alphabets tell tags apart. A tree's tag can't be changed, nor trees merged.
- Species are compared without case, extra spaces or invisible characters, and full-width letters are read as plain ones. A want with no species takes any tree.
- Text is blank if it has only spaces and invisible characters. A blank name or note that an earlier release saved stays until it's changed, so its want can still be edited, and its tree climbed. In the want form, a species of only spaces or zero-width spaces means any species.
- A tree is on record from its first climb until it has none, and a climb or a correction that gives it another species is refused. The form fills in a known tree's species, but only replaces one that the climber has typed if they pick that tree from its suggestions.
- The Trees screen's search finds a tree by any spelling of its whole tag or its species, and by the text in its row. Its Species filter names each species as its first tree spells it, and a blank one "(Blank)".

Wants:

- "Nearest completion" means the fewest trees still to find, where promised trees count as found. In a tie, the want with more trees found comes first, and then the older one.
- A want can't be given a last day that has passed. If that day passes while it needs trees, it's listed as finished until it's given a later one.
- A want that needs no more trees is "All promised" while a promise awaits its report, then "To check in", which is still active, and "Complete" once all its trees are received.
- A want's progress and a climb's card count each sample once, by its verdict or else by its report. A want's large figure adds up its collected and received trees.
- A want that's half written is kept on its researcher's device, for their account, until they post or discard it. Closing a dialog discards what's typed in it.

Climbs and reports:

- A climb is posted for, or moved to, a day from today to a year ahead, and isn't moved past the last day of a want that it has promised. Calling it off withdraws its promises.
- "Correct tree" moves just that climb, whether it's past or planned. It's refused while any of its samples has a verdict, even if it names the climb's own tree. It's also refused if the new tree already counts toward a want that one of its samples counts toward.
- The "Correct tree" form starts as the climb's tree, and follows a change to it until the climber has entered anything. After that its fields stay, and each change stops one Save, which says what the tree is now.
- A miss gives its minutes back, but a verdict leaves them spent. A reported sample can't be withdrawn or reported again. Undoing a miss is refused if its tree, its place or its minutes have been taken since, and for good once the want's sample has been renamed, even if it's renamed back.
- Undoing a report or a verdict erases its note. The page asks before it undoes a verdict, erases a report's note, or withdraws a promise whose day has passed.

Checking in:

- A sample is waiting if it has no verdict, and is either collected or unreported after its climb's day. Only a waiting sample gets a verdict, even on a closed or expired want, and the board tells its researcher how many are waiting. With a verdict it no longer awaits a report.
- A bench note has up to 1,000 characters, and a rejection needs one. The verdict and its note are shown beside the climber's report, on the screens, the printed list and the spreadsheet.
- A verdict or its undo is refused if the sample has changed since the screen showed it. That's any change to its tree, its report, its verdict or their notes, even one that was changed back, or a difference in its day, its species or its warnings.
- "Receive all" receives, with no note, the collected samples that had no verdict or warning when the screen was shown, on every page of the table. If any of them has changed, it receives none.
- A receipt can always be undone. A rejection can be unless its tree or its place has been taken, the want's sample has ever been renamed since the promise, or the want doesn't take the tree's species.

Warnings, which never stop a promise from counting, and are on the climb's screen, its printed list, the want's screen and its spreadsheet:

- A promise that awaits its report has one if its climber or its researcher has left, if its want is closed or now ends before the climb, or if the want's minutes or instructions differ from those agreed, even by a space. The climb's screen then shows both sets of instructions.
- A sample that counts has one if its tree is now of a species that the want doesn't take. A missed or rejected sample has one if the want's sample has since been renamed.

People who have left, which is anyone whose account is disabled:

- Their wants behave as closed ones do, are listed as finished, and say that their researcher has left. Promises to them can still be reported or withdrawn, unless they have a verdict, but nobody can give or undo one.
- Their climbs from today on are in no list or count, but their past climbs and their trees stay. A climb's screen still opens, says that its climber has left, and offers nothing. Their promises still count. Enabling them puts everything back as it was.
- Their invitations don't come back, and nor do those of someone who is demoted and then promoted. A withdrawn invitation's link fails, and its address leaves People and can be invited afresh. An invitation keeps its sender when it expires, or its invitee gets a new role or link.
