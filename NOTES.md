# Notes

## Open questions
- **If a second report takes them further back, should the first report's row still warn when they weave up to it again?** It doesn't. Only the row that the latest report brought them to warns, since by then they've come to the other by weaving.

## Rules that always hold
Who may see and do what:
- A weaver sees only the rugs that she's assigned to, and none of their rows beyond the one on the loom. She may know a rug's length and its yarns.
- Only a rug's two weavers move it forward or back, and each marks only her own part finished.
- A designer sees every rug in the workshop, but changes only her own. An admin may change any.
- Nobody who may change a rug's pattern can unlock a finished row, or a part that someone else marked. This and the other rules count each account as a person, so they don't stop someone who has two.
- A weaver sees nobody's tally but her own.
- Someone who has just joined is a weaver with no rugs. A visitor sees nothing.

Weaving:
- The two weavers' parts cover every knot of a row exactly once, and each has at least one knot.
- A loom's two weavers are different people.
- Neither weaver gets the next row until both parts of this one have been marked finished, by two different people. Whoever marked one part is never seated at the other, so one weaver can't finish both.
- The only other way forward is to withdraw a report of unpicking. That only ever returns a rug to where it stood just before that report, with the same pattern and weavers.
- A repeated or late press, a withdrawal included, never skips a row. A press counts only for the row that was on her screen, and not for the same row after it has been unpicked or her mark has been taken back. No press from before a withdrawal counts after it.
- A weaver can weave a whole rug, from its first row to its last, with the pedal alone, and can read each run that she steps to. After each step of the pedal, all of her run is on the screen, with no bar or notice over it.
- A double press of the pedal never both brings her to her last run and marks it, and never moves her in the row that it brought.
- A mark that's made or taken back from the pedal counts in the history and the tally just as the button's does.
- Unpicking moves both weavers back to the start of the same row. If both open the dialog before either has reported, only the first report counts.
- Whoever goes to report unpicking in a row that a report brought her back to is warned that there's been one. That lasts until both have finished the row or the report is withdrawn, whatever the designer does meanwhile. Withdrawing a second report brings back the first one's warning.
- Nobody changes or removes a row that's finished, or that has one part marked finished, or the colors that its letters stand for.
- While the loom is running, the designer can't change the row that's on it, or where it's divided.
- A row with no mark isn't woven yet, so a pause unlocks it. If she changes, redivides or removes that row in a pause, or changes its colors, its weavers are told, and no press from before the change counts.
- Assigning, pausing and editing never move a rug forward or back, or touch a mark, even if the designer is one of its weavers.
- The knots still needed in a color are all of its knots, less those in finished rows and in a finished part of the current row.
- A rug's history is never rewritten, and only goes when the rug is deleted.
- Each woven row, unpicking, withdrawal, change of weavers or pattern, pause and resumption adds one entry to that history. It says what happened, when, and who did it. A new division's entry says only who was assigned.

The tally:
- Every tied knot of a rug is credited exactly once, to the weaver who marked it or to "Before the tally". No other knot is, so a rug's credits always add up to its knots tied.
- Only marking, taking a mark back, reporting unpicking and withdrawing a report move credit. Each weaver's figures change by just what she gains or loses.
- The figures for a day that has ended never change.

## Other rules
- A pattern is 2 to 400 knots wide and 1 to 800 rows long. A count has to touch the letter after it, and `5R` is saved as `RRRRR`. Other spaces, case and blank lines are ignored.
- The editor can rewrite a pattern with counts, as in `5R B`, which changes no knot. It's still saved, and handed back, as letters.
- The first line typed is row 1. It's woven first, and is drawn at the bottom.
- A row is divided in the middle, unless the designer chooses another knot. The left weaver gets the odd one.
- A loom's name is only a label, so two rugs may have the same one. A weaver may have several rugs.
- Each letter starts with a usual color, which the designer can rename or shade for one rug. Two colors in one pattern can't have the same name.
- A color's name that's blank or too long goes back to the usual one when its letter leaves the pattern.
- An unsaved pattern and its colors are kept on the designer's device until she saves, cancels or is signed out. On plain HTTP her tabs share it, so saving or cancelling in one empties it in the others.
- Each mirror, flip, rewriting with counts or example can be undone, one at a time and latest first, until she types in the pattern, or leaves or reloads the editor. That also ends if someone else's save replaces her text.
- Weaving begins as soon as two weavers are assigned. Anyone whose account isn't disabled can be assigned, including another designer, but not the rug's own designer or an admin.
- If one of those already has a seat, from saved data or a change of role, she may keep it, mark her part and take back her own mark. She can't change sides, report unpicking, or take back a mark that's someone else's or has no name.
- A weaver can take back her mark until her partner finishes. After that, she reports the row as unpicked.
- Unpicking always takes out the current row, along with the number of finished rows that's reported. A finished rug can be unpicked or lengthened. A row that's added to it is new like any other, with no notice of an earlier withdrawal.
- Only the weaver who made a rug's latest report can withdraw it, and only once. She can until a part is marked, another report is made, or the pattern, its colors, the weavers or the division is changed. Pausing, resuming, restarting the server, and renaming the rug or its loom don't end that. A report from an earlier release can't be withdrawn.
- A withdrawal brings back the row's division, its mark and its warnings. Both weavers are told of it until a row is begun, even one whose part is marked. Each is back on her run too, unless she has stepped to another since the report.
- If a withdrawal finishes a rug in a pause, a row that's added later finds the loom still paused.
- A weaver who is given a side that someone else had is warned, while that part isn't marked, that some of it may be tied. So she's also warned if she takes back the mark that she found there. That lasts until she marks it or a row is begun, which includes the same row after it's unpicked or changed.
- The Finished button, the runs and the choice of direction take no taps for two seconds when a new row arrives, and when she takes her mark back. Nor does Withdraw, after her report.
- Next is Page Down or the right arrow. It steps to her next run, and on the last in the direction that she reads from, it marks her part whenever the Finished button would, but not for half a second after a key has brought her there. Quick presses on other runs all step. It does nothing while she waits for her partner, in a pause, or on a finished rug. Tapping a run never marks anything.
- Previous is Page Up or the left arrow. It takes her mark back whenever "I pressed too soon" is offered, and she's then on the run that she had reached. Otherwise it steps back.
- For two seconds after a new row arrives, neither key steps or marks. That includes a row that's begun again, or that a withdrawal brings back, and the time runs in a pause too. After a key marks her part or takes her mark back, neither steps until two seconds after that's saved. A press that's ignored is dropped, and never acts later.
- A key that's held down goes on stepping if it began with a step in that row, and does nothing else.
- Both keys work on her bench whenever no dialog or menu is open, whatever she last touched, and then don't page through her screen. Neither reaches the loom while one is open.
- Only a step brings her run into view, so it may be off the screen as a row arrives or a pause ends.
- The voice adds "Last run." when she comes to her last run. A part that has only one run is just read out as its row begins.
- While a loom is paused, its weavers can report unpicking, withdraw a report or take a mark back, but can't mark a part finished.
- A new division applies from the next row, or at once if the current row isn't locked. One that's waiting goes on waiting in a pause, even if the designer changes that row, unless she chooses a different division or unpicking is reported. Changing a rug's width puts it back in the middle.
- A mark belongs to its side of the row, so it stays when its weaver is replaced. The newcomer needn't mark that part again, and can take the mark back unless she may change the pattern. But if the first release saved that mark, its weaver can't be replaced until the next row.
- A rug can be deleted only while none of its rows is locked.
- The run that a weaver has reached, and the side that she reads from, are kept on her device until she signs out. She can't move to another run in a pause, or while her part is marked. If she changes direction, she stays on the run that she has chosen.
- A rug's history has no limit, and its latest twelve entries are shown.
- Marking a part credits all of its knots, as that row was divided, to the weaver who marked it. Taking a mark back or reporting unpicking takes them from her, even if she has left, and a withdrawal gives them back.
- Knots that were tied before the tally was kept, a standing mark included, are credited to "Before the tally". Taking them out costs nobody, and they're in no weaver's figures.
- A gain or a loss belongs to the day on which it happens, in the server's time zone. Tied is knots marked less those taken back, unpicked is knots lost to reports less those given back, and net is tied less unpicked. Each may be negative.
- If the server's clock or zone is set back past midnight, gains and losses go to the latest day that already has figures, until that day comes. Meanwhile the Tally page tells designers and admins so, and names the day, whichever period they look at. Weavers aren't told.
- The Tally page opens on this month in the server's zone. A period includes its first and last days, and is refused if it ends before it begins.
- Designers and admins see each weaver who gained or lost knots in the period, even if her figures come to 0 or she's disabled. Weavers are in order of name and then of email address, and rugs in order of name. A rug has its present name, or the last that it had if it's been deleted.
- Only designers and admins can download the tally. A name that a spreadsheet would run, or one such as `1/2` or `3-4`, has a ' put before it. One such as `May 5` doesn't, and may become a date.
- A weaver's own tally has a line for each rug where she has a seat now. The rest share one line, "Other rugs", which comes last.
- A rug's page lists those who are credited with at least one of its knots, with "Before the tally" last.
