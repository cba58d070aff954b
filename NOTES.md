# Notes

## Rules that always hold

Who may see and do what:

- Nobody gets an account without an invitation from staff or an admin, apart from an admin named in the server's settings. Those who joined by themselves under an earlier release keep their accounts.
- An invitation can't be accepted once its last sender has been disabled or demoted, unless it was sent by a release that didn't keep senders.
- A visitor sees nothing of the board, and changes nothing.
- Every member sees every climb, want, promise and tree. The same person can be a climber and a researcher.
- Only staff and admins see email addresses.
- Only its climber can post, change or call off a climb, or correct its tree.
- Only the climber can make, withdraw or report on that climb's promises. Staff and admins are no exception.
- Only its researcher can post, change or close a want.
- Only a want's researcher gives or undoes its verdicts. Doing so never makes or withdraws a promise, or changes a climber's report or minutes.
- Only staff and admins can correct a tree's species.
- Only an admin can set the station's time zone.

What's always true of the board:

- The same tree never counts twice toward one want, even when two climbers promise it at once.
- A tag that's on record, however it's written, is never given to a second tree. If an earlier release did so, a want that has either of the two refuses the other.
- Spellings that are one tag, or one species, on the board are one on the Trees screen too.
- The spreadsheet gives each tag as it's on record, unless it could run as a formula, and no cell ever does.
- Promised work never exceeds a climb's spare minutes.
- A missed or withdrawn promise counts for nothing, so its need is open again.
- A received sample stays on record, and counts, until its researcher undoes the verdict, whatever anyone else does.
- A rejected sample never counts, and no undo makes a tree count twice or overfills a want.
- A want never has more trees that count than it asks for.
- A promise is for the tree that its climb goes up, and goes with the climb when its tree is corrected.
- A correction never makes or withdraws a promise, or changes its minutes, its instructions, its report or its note. The climb keeps its day, its minutes and its note.
- A sample keeps its tree for as long as it has a verdict.
- A new promise is for an open want, from a tree of the right species, and takes the minutes that the want asks.
- Nobody is offered, or can newly promise, a want whose researcher is disabled.
- Disabling or enabling an account makes, withdraws and changes no promise.
- A missed promise only counts again on those same terms, and only for the sample that its climber promised.
- Nobody promises a sample on a climb whose day has passed, or that comes after the want's last day.
- A promise keeps its climb, its want, its minutes and the instructions that it was made under. While any tree counts toward a want, its sample and its species can't change.
- A collected or missed sample stays on record as that, with its note, until its climber undoes the report.
- While a sample has a verdict, its climber can't report it, undo its report or withdraw it.
- While it has a sample with a report or a verdict, a climb can't be moved to another day or called off.
- A sample is marked collected or missed on the day of its climb or later. Until then it can only be withdrawn.

## Other rules

- A tag is read as its runs of letters and digits, without case or leading zeros. So "T-042", "t42" and "T 42" are one tree, while "1-23" and "12-3" are two. Digits are read by their value in any script, while accents and vowel signs tell tags apart. Tags that look alike in different alphabets, such as with a Latin and a Cyrillic T, are different trees.
- Species are compared without case, extra spaces or invisible characters, and full-width letters are read as plain ones. A want with no species takes any tree.
- Text is blank if it has only spaces and those invisible characters. That goes for a rejection's note, a sample's name, a species and an invited person's name. One that an earlier release saved stays until it's changed, so its want can still be edited, and its tree climbed. The Species filter lists such trees under "(Blank)".
- A tag has one species. A climb that gives a known tree another species is refused. The form fills in a known tree's species, but only replaces one that the climber has typed if they pick that tree from its suggestions.
- A sample still counts, with a warning, if its tree turns out to be another species, or its climb is corrected to a tree of one. Once it's waiting, the researcher can reject it.
- A tree is on record from its first climb, and is forgotten if all of its climbs are called off or corrected to other trees. Its tag is then free for any species.
- "Today" is the day at the station, which is in UTC until an admin sets the time zone.
- A climb is posted for, or moved to, a day from today to a year ahead. So one that went up early can't be moved to a day that has passed. Nor can it be moved past the last day of a want that it has promised.
- The Trees screen's search finds a tree by any spelling of its whole tag or of its species, as well as by the text in its row. Its Species filter names each species as the first of its trees spells it.
- A want that's half written is kept on its researcher's device, for their account, until they post it or discard it.
- Closing a dialog discards what's typed in it.
- A want can't be given a last day that has passed. If its last day passes while it needs trees, it's listed as finished until it's given a later one.
- "Nearest completion" means the fewest trees still to find, where promised trees count as found. So a want at 0 of 1 comes before one at 8 of 10. In a tie, the want with more trees found comes first, and then the older one.
- Calling off a climb withdraws its promises.
- "Correct tree" is on a past or a planned climb's screen. Its tag and species start as the climb's own, and are suggested, filled in and checked as when a climb is posted. It moves only that climb.
- Giving the climb's own tag again, in any spelling, changes nothing. With another species it's refused, even if the tree has no other climb.
- A correction is refused while one of the climb's samples has a verdict, even if it names the climb's own tree or the researcher has left. The button stays, and the refusal says why. A verdict that can't be undone blocks it too.
- A correction is refused if the new tree already counts toward a want that one of the climb's samples counts toward. One of the two has to be withdrawn or marked missed first, or the other climb's rejected. A missed sample doesn't stop it, and nor does a want that's closed, full or expired.
- A correction is refused if the climb's tree or its species has changed since the form showed them. The form follows such a change until the climber has entered anything. After that, both fields stay as they are, and the next Save is stopped once, and says what the tree is now.
- A miss gives its minutes back, so the climber can take on something else.
- A reported sample can't be withdrawn, or reported again, but its report can be undone. Undoing "missed" is refused if the tree, the place in the want or the minutes have been taken since, or if the want is closed, has lost its researcher, no longer takes that tree, or asks for other minutes. It's refused for good once the want's sample has been renamed, even if it's renamed back, and the missed promise then carries a warning.
- An undo erases its report's note. The page asks before it erases one, and before it withdraws a promise whose climb's day has passed.
- A sample is waiting if it has no verdict, and either it's marked collected, or it's unreported and its climb's day has passed. Only a waiting sample can be given a verdict, Received or Rejected, even on a closed or expired want, or from the researcher's own climb. To change a verdict or its note, undo it first.
- A bench note has up to 1,000 characters, and a rejection needs one that isn't blank. Every member sees verdicts and bench notes, beside the climber's report and note: on the want's screen, the climb's screen, its printed list, and in the spreadsheet's last two columns.
- A verdict or its undo is refused if the sample has changed since the screen showed it. That's any change to its tree, its report, its verdict or their notes, even one that was changed back, or a difference in its day, its species or its warnings.
- "Receive all" receives, with no note, the waiting samples that are marked collected and have no warning, on every page of the table. It takes just those that qualified when the screen was shown, or none if any of them has changed.
- A received sample counts even if it was never reported. A rejected one opens its place and its tree again, even to the same climb. Either way its minutes stay spent, and it no longer awaits a report. A received sample has the warnings of a collected one, and a rejected one those of a missed one.
- Undoing a verdict erases its note, and the page always asks first. Undoing a rejection is refused if its tree or its place has been taken, if the want's sample has ever been renamed since the promise, or if the want doesn't take the tree's species. Nothing else about the want or the climber stops it.
- A want that needs no more trees is "All promised" while a promise awaits its report, then "To check in", which is still active, and "Complete" only when all its trees are received. Samples from before verdicts have none, so a want that was complete then is "To check in".
- A want's progress and a climb's card count each sample once: by its verdict if it has one, and otherwise by its report. A want's large figure adds up its collected and received trees.
- The board tells a researcher how many samples are waiting in each of their wants, including those that are closed or expired.
- Closing a want, or changing its minutes or its last day, leaves its promises standing. The climber sees a warning for each, and can withdraw. Every warning is on the climb's screen, its printed list, the want's screen and its spreadsheet.
- Staff aren't told if an invitation's mail isn't delivered.
- A name can't be changed once its invitation is accepted.
- Disabling an account, or lowering its role at all, withdraws each unaccepted invitation that it was the last to send, even an expired one. The link fails, and the address leaves People and can be invited afresh. Enabling or promoting the sender doesn't bring it back. Changing an invitee's role, or their asking for a new link, doesn't change who sent it.
- Someone has left while their account is disabled, even if an earlier release disabled it. Enabling it puts everything back on the board, and a want that they had closed stays closed.
- Their wants behave as closed ones do, and are listed as finished. Each says that its researcher has left, even if it was closed or complete. Promises to them stand, and those with no verdict can be reported or withdrawn. Nobody can check their samples in or undo their verdicts, but the spreadsheet can still be downloaded.
- Their climbs from today on aren't on the board, among a want's candidates, or listed or counted under their trees. Their past climbs stay listed, and their trees stay on record. Each climb's screen still opens, says that its climber has left, and offers nothing.
- Their promises stand and count, so a tree that they promised stays taken. The researcher can reject the sample once it's waiting, or ask for one more tree.
- A promise that awaits its report has a warning if its climber has left, and one if its researcher has.
- A researcher may change a want's minutes, and a promise keeps those that were agreed. So a climb can be full on paper, and take longer in fact.
- A researcher may rewrite a want's instructions. A promise that awaits its report has a warning whenever they differ from those that it was made under, even by a space, and its climb's screen then shows both texts. The sample loses that warning once it's collected, so "Receive all" takes it. New instructions don't stop the undoing of a miss.
- A promise from a release that didn't keep instructions counts as made under those that its want had at the upgrade.
- Posts have no cap, and lists aren't paged. With 10,000 long wants and as many climbs, the board is 45 MB and takes 1.6 s.
- One save holds 64 MiB, so a correction is refused on a climb with over about 8,000 misses that all have the longest notes and instructions. So is disabling or demoting someone with over about 350,000 unaccepted invitations, until some are deleted.
- A tree's own tag can't be changed, nor trees merged, for now. So a tree that's retagged, or whose tag is mistyped or written in other parts, as 1,234 is for 1234, is taken for another tree, and can be sampled again, until each climber corrects their climb.
