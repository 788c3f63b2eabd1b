# Reviews

## 2027-01-08, after "Finish a row from the pedal"

I ran the built server, drove its page in Chromium with real key, mouse and touch events, and ran scenes for the clock. I tried:
- The pedal after taps, dialogs, the menu, Back, a pause, a changed row, a swap, an outage and an ended session.
- A visitor, a stranger and another designer on someone's rug, twelve presses at once, and a kill between a report and its withdrawal.
- A clock and a zone that are set back, odd periods, and odd names in the download.
- Odd text in a pattern, a draft that someone else's save had overtaken, and a 400 by 800 rug typed with spaces, tabs and counts.

No row was skipped, no knot was miscounted, nothing leaked, and nothing panicked or was slow.

### Bugs, worst first
Garden is `3R 2B 3G 2Y` and `2B 3R 2Y 3G`, with Ana on the left and Bea on the right.

1. **The pedal stops working once she has opened and closed the account menu.**
   - Input: on Garden's first run, Ana taps her avatar ("Your account"), and closes the menu by tapping it again, tapping outside it or pressing Escape. She presses Page Down, the right arrow and Page Down. Or she does the same with her part marked, and presses Page Up.
   - Right: Next steps and then marks, and Previous takes her mark back. No dialog is open, and NOTES.md says that neither key pages through her screen.
   - Seen: she stays on 3 red with no mark, and in the second case her mark stays. Page Down and Page Up scroll the page. Nothing is said or shown, and no press of the pedal cures it. It lasts until she taps the page again. The avatar is always on her screen, phones included.

2. **A mirror can be undone for only ten seconds.**
   - Input: in the editor, type `RBC` and `GGB`, press Mirror across, and look at the drawing for 13 seconds without typing.
   - Right: NOTES.md says that a mirror, a flip or a rewriting with counts "can be undone until she types in the pattern again".
   - Seen: Undo has gone, and Ctrl+Z in the pattern leaves `RBCBR` and `GGBGG`. She has to cut each row back by hand, or cancel and lose her unsaved typing. Also, after Mirror across and then Mirror upward, only the second can be undone.

3. **A row that's added to a finished rug isn't treated as a new row.**
   - Input: Garden is finished. Bea reports one row unpicked, and withdraws that. A few seconds later Dina adds the rows `10R` and `5R 5B`. Half a second after that, Ana presses Next.
   - Right: by NOTES.md, nothing marks a row for two seconds after it arrives, and weavers are told of a withdrawal only until a row is begun.
   - Seen: Ana's part of row 3 is marked at once. And as row 3 begins she hears "The latest report of unpicking was withdrawn. You're both on row 3.", though that report had nothing to do with it.

4. **The download doesn't protect a name that reads as a date.**
   - Input: mark a part of rugs named `March 2027`, `May 5` and `MAR12`, and download the tally.
   - Right: NOTES.md says that a name that a spreadsheet would convert has a ' put before it, as `1/2` and `3-4` do.
   - Seen: all three are written with no '. I had no spreadsheet to open it in, but `stet doc csv.Writer.for_people` says that `MAR12` is then read as a date.

### For the owner to decide
These work as the notes say, or the notes are silent. I tried each, and each could hurt someone.
- **Should a pedal that bounces be able to finish a row?** With Bea's part marked and Ana on 3 red, two presses 50 ms apart brought row 2. Previous didn't go back. Ana's report did, but it took Bea's 5 knots too, until Bea marks the row again. This is the open question in NOTES.md.
- **Should there be a way to recover from a clock that was far ahead?** After one row at a clock of 2037, the next row and an unpicking also went to 2037, and this month's tally was empty. It would stay so for ten years. Weavers, who are paid by it, aren't told why.
- **Should a newcomer be able to take the pay for a part that's already tied?** Ana marked her part, and Cy replaced her. Cy pressed Previous and then Next, and the tally had Ana 0 and Cy 5. The history showed neither press.
- **Should a designer's second account be able to unlock woven rows?** From one, I reported row 1 unpicked, and then changed it from the first. Bea lost her knots for it. The report is in the history, under the second account's name.
- **Should changing direction at the start of a row put her on her last run?** Next, Previous and "From the right" did that, and one more Next marked her part.
- **Should she be shown or told what became of a mark from the pedal?** On a phone, with 40 runs, "Waiting for Bea" and "I pressed too soon" were below the screen, and the only sign was that her last run faded. When the server was down, the page said that the mark might not be saved, but the voice said nothing.

## 2027-01-08, a second look at the same program

I looked where the review above didn't, with the built server and Chromium. I didn't try its bugs again. I tried:
- Unpicking followed by the designer's changes, and long rows on a phone, a tablet and a laptop.
- Upgrades from builds of 03a76a8, 14867cf and 77204a9, with their data and their pages still open.
- A data file that's cut short, two servers on one folder, several kinds of TZ, and a browser in another zone.
- Joining or inviting with an address that's taken, and losing a seat, a role or the network with a page open.
- Drafts in two tabs, on plain HTTP and on a full device, a weaver with two rugs, 300 rugs, and typing in a 400 by 800 pattern.

Nothing leaked, panicked or was slow, and the upgrades kept each rug's place and credits. I didn't try a release, its Dockerfile or out/backup.

### Bugs, worst first

1. **Once the designer has mended the unpicked row, the same unpicking can be reported again with no warning.**
   - Input: the rug is `3R 2B 3G 2Y`, `2B 3R 2Y 3G`, `5R 5B`, `5G 5Y` and `10R`, with three rows woven. Ana reports 1 row, so they're on row 3. Dina pauses, changes row 3 to `4R 6B`, and resumes. Bea opens Report unpicking, to report that same row.
   - Right: by NOTES.md, "Whoever opens it later in that row is warned that there's been one." If Dina only pauses and resumes, the dialog does say "Unpicking back to row 3 has already been reported." A mistake in the pattern is an ordinary reason to unpick.
   - Seen: the dialog has no warning, and her screen's only alert is that the designer has changed row 3. The report is only in the history, at the foot of the page. "Move us both back" sends them to row 2, which is still tied. Each weaver loses her 5 knots for it. It's the same if Dina changes the division in place of the row.

2. **The pedal scrolls her run under the bar at the top of the page, where she can't read it.**
   - Input: every row is `3R2B4G1Y` six times, and 14 are woven. On a 390 by 664 phone, Ana scrolls down to check the drawing of the latest rows, and presses Next. Or, in a row of that 40 times, she steps to her 61st run, and presses Previous until the page has to scroll.
   - Right: the run that she steps to is in view, as it is when the page scrolls down. By SPEC.md she sees her runs, and she uses the pedal so as not to touch the screen.
   - Seen: the bar covers all of "2 blue", and leaves only an edge of its outline. The first runs that she can read are later ones. Once Previous has reached the top of the screen, each further run is covered too. Stepping back at 1024 by 700, 768 by 950 and 1366 by 650 does the same.

### For the owner to decide
These work as the notes say, or the notes are silent. I tried each.
- **Should a designer be warned that her save will end a weaver's chance to withdraw a report?** Ana reported all four finished rows by mistake. Dina's editor said nothing of that, and she added a row at the far end. Ana's withdrawal was then refused, and both weavers' net stayed at 0 in place of 20. With 200 rows, that's 200 presses each.
- **Should her run always be brought into view?** After a pause and a resumption, her 23rd run was a whole screen below the bottom of a phone. On a phone that's on its side, each new row's first run is below the screen, so the first that Next shows her is the second.
- **Should the voice repeat an old report?** Two runs into a row that had been unpicked, a pause was read out as "The loom is paused. Unpicking was reported. You both start row 1 again." Stepping back to her first run says that too. A new report has the same words, so she may take out good knots.
- **Should two tabs share one unsaved pattern on plain HTTP,** which README.md offers for a local network? Dina typed a new rug, and opened New rug in a second tab, which showed the same text. When she typed another rug there and saved it, or cancelled, the first tab went blank with no notice. On localhost each tab keeps its own. On plain HTTP the browser also offers no way to keep a weaver's screen on, and README.md mentions neither.
- **Should a rug's page say that one of its weavers has been disabled?** It still had Bea "On row 1", where her partner would wait for good. Saving the Assign form as it was gave only "Choose one of the options."
- **Should the history tell of a new division?** It changes who is paid for which knots, but its entry is "Dina assigned Ana and Bea", with nothing of the division.
