# Notes

## Rules that always hold
Who may see and do what:
- A weaver sees only the rugs that she's assigned to, and none of their rows beyond the one on the loom. She may know a rug's length and its yarns. She sees nobody's tally but her own.
- Only a rug's two weavers move it forward or back, and each marks only her own part finished.
- A designer sees every rug in the workshop, but changes only her own. An admin may change any.
- Nobody who may change a rug's pattern can unlock a finished row, or a part that someone else marked. This and the other rules count each account as a person.
- Someone who has just joined is a weaver with no rugs. A visitor sees nothing.

Weaving:
- A loom's two weavers are different people. Their parts cover every knot of a row exactly once, and each has at least one knot.
- Neither weaver gets the next row until both parts of this one have been marked finished, by two different people. Whoever marked one part is never seated at the other.
- The only other way forward is to withdraw a report of unpicking. That only ever returns a rug to where it stood just before that report, with the same pattern and weavers.
- A repeated or late press never skips a row. A press counts only for the row that was on her screen, and not once that row has been unpicked, her mark has been taken back or a report has been withdrawn.
- Unpicking moves both weavers back to the start of the same row. If both open the dialog before either has reported, only the first report counts.
- Whoever goes to report unpicking in the row that the latest report brought her to is warned that there's been one, and no other row warns. That lasts until both have finished the row, whatever the designer does meanwhile. Withdrawing the report puts the warning back as it was before.

The pedal:
- A weaver can weave a whole rug with the pedal alone, and its marks count in the history and the tally just as the buttons' do.
- After each step, all of her run is on the screen, with no bar or notice over it.
- A double press never both brings her to her last run and marks it, and never moves her in the row that it brought.

The design:
- Nobody changes or removes a row that's finished, or that has one part marked finished, or the colors that its letters stand for.
- While the loom is running, the designer can't change the row that's on it, or where it's divided. A pause unlocks that row if it has no mark. If she then changes, redivides or removes it, or changes its colors, its weavers are told, and no press from before the change counts.
- Assigning, pausing and editing never move a rug forward or back, or touch a mark, even if the designer is one of its weavers.
- The knots still needed in a color are all of its knots, less those in finished rows and in a finished part of the current row.

The history and the tally:
- Each woven row, unpicking, withdrawal, change of weavers or pattern, pause and resumption adds one entry to a rug's history. It says what happened, when, and who did it. It's never rewritten, and only goes when the rug is deleted.
- Every tied knot of a rug is credited exactly once, to the weaver who marked it or to "Before the tally". No other knot is, so a rug's credits always add up to its knots tied.
- Only marking, taking a mark back, reporting unpicking and withdrawing a report move credit. Each weaver's figures change by just what she gains or loses.
- The figures for a day that has ended never change.

## Other rules
Patterns and the editor:
- A pattern is 2 to 400 knots wide and 1 to 800 rows long. A count has to touch the letter after it, and other spaces, case and blank lines are ignored. A pattern is saved and handed back as letters, even if the editor has rewritten it with counts.
- The first line typed is row 1. It's woven first, and is drawn at the bottom.
- Each letter starts with a usual color, which the designer can rename or shade for one rug. Two colors in one pattern can't have the same name. A name that's blank or too long goes back to the usual one when its letter leaves the pattern.
- An unsaved pattern and its colors are kept on the designer's device until she saves, cancels or is signed out.
- Each mirror, flip, rewriting with counts or example can be undone, one at a time and latest first. That ends when she types in the pattern, leaves or reloads the editor, or has her text replaced by someone else's save.
- A finished rug can be lengthened. A row that's added to it is new like any other, with no notice of an earlier withdrawal.
- A rug can be deleted only while none of its rows is locked.

Seats and divisions:
- Weaving begins as soon as two weavers are assigned. Anyone whose account isn't disabled can be assigned, including another designer, but not the rug's own designer or an admin. A weaver may have several rugs. A loom's name is only a label, so two rugs may have the same one.
- If a rug's designer or an admin already has a seat, from saved data or a change of role, she may keep it, mark her part and take back her own mark. She can't change sides, report unpicking, or take back a mark that's someone else's or has no name.
- A row is divided in the middle, unless the designer chooses another knot. The left weaver gets the odd one. Changing a rug's width puts the division back in the middle.
- A new division applies from the next row, or at once if the current row isn't locked. One that's waiting goes on waiting in a pause, even if the designer changes that row, unless she chooses a different division or unpicking is reported.
- A mark belongs to its side of the row, so it stays when its weaver is replaced. The newcomer needn't mark that part again, and can take the mark back. But a mark that the first release saved has no name. It's taken to be that of the weaver on its side, who can't be replaced until the next row.
- A weaver who is given a side that someone else had is warned, whenever that part isn't marked, that some of it may be tied. That lasts until she marks it or a row is begun, which includes the same row after it's unpicked or changed.

Marks, reports and withdrawals:
- A weaver can take back her mark until her partner finishes. After that, she reports the row as unpicked.
- A report takes out the current row, along with the number of finished rows that it gives. A finished rug can be unpicked too.
- While a loom is paused, its weavers can report unpicking, withdraw a report or take a mark back, but can't mark a part finished. If a withdrawal finishes a rug in a pause, a row that's added later finds the loom still paused.
- Only the weaver who made a rug's latest report can withdraw it, and only once. She can until a part is marked, another report is made, or the pattern, its colors, the weavers or the division is changed. A pause, a restart of the server and a new name for the rug or its loom don't end that. A report from a release that had no withdrawals can't be withdrawn.
- A withdrawal brings back the row's division, its mark and its warnings. Both weavers are told of it until a row is begun, even one whose part is marked. Each is back on her run too, unless she has stepped to another since the report.
- A rug's history shows its latest twelve entries. A new division's entry says only who was assigned.

At the bench:
- The run that a weaver has reached, and the side that she reads from, are kept on her device until she signs out. She can't move to another run in a pause, or while her part is marked. If she changes direction, she stays on the run that she has chosen. Tapping a run never marks anything.
- Her last run is the last in the direction that she reads from. The voice adds "Last run." when she comes to it, but a part that has only one run is just read out as its row begins.
- Next does nothing while she waits for her partner, in a pause, or on a finished rug. Previous takes her mark back whenever "I pressed too soon" is offered, and she's then on the run that she had reached. A key that's held down goes on stepping if it began with a step in that row, and does nothing else.
- Both keys work whenever no dialog or menu is open, whatever she last touched, and then don't page through her screen. Only a step brings her run into view, so it may be off the screen as a row arrives or a pause ends.
- Some controls rest, so that the other half of a double press does nothing. A press that's ignored is dropped, and never acts later.
  - For two seconds after a new part arrives or her mark is taken back, Next doesn't mark, and the Finished button, the runs, the choice of direction and Withdraw take no taps. A part is new if its row is new, is begun again or is brought back by a withdrawal, or if she changes sides. The time runs in a pause too.
  - Neither key steps for two seconds after a new part arrives. After a key marks her part or takes her mark back, neither steps until two seconds after that's saved.
  - Next doesn't mark for half a second after a key brings her to her last run. Quick presses on other runs all step.

The tally:
- Taking a mark back or reporting unpicking takes a part's knots, as its row was divided, from the weaver who marked it, even if she has left. A withdrawal gives them back. Knots that were tied before the tally was kept, a standing mark included, are credited to "Before the tally". They're in no weaver's figures, so taking them out costs nobody.
- Tied is knots marked less those taken back, unpicked is knots lost to reports less those given back, and net is tied less unpicked. Each may be negative, since a gain or a loss belongs to the day on which it happens.
- The Tally page opens on this month in the server's zone. A period includes its first and last days, and is refused if it ends before it begins. While knots are being counted for a later day, designers and admins are told so in any period, and weavers aren't.
- Designers and admins see each weaver who gained or lost knots in the period, even if her figures come to 0 or she's disabled. Weavers are in order of name and then of email address, and rugs in order of name. A rug has its present name, or the last that it had if it's been deleted.
- Only designers and admins can download the tally. A name that a spreadsheet would run, or one such as `1/2` or `3-4`, has a ' put before it.
- A weaver's own tally has a line for each rug where she has a seat now. The rest share one line, "Other rugs", which comes last.
- A rug's page lists those who are credited with at least one of its knots, with "Before the tally" last.
