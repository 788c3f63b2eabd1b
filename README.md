# Weaver's Place

This is a web app for a rug workshop. It reads out each row of a rug as runs of colored knots, such as "3 red, 2 blue", and divides the row between the two weavers who share the loom.

A **designer** types the pattern, seats the weavers, and follows the rug's progress and the knots still needed in each color. A **weaver** sees or hears her part of the row, and marks it finished. If rows are unpicked, she reports that, and both weavers move back. The app also keeps a tally of each weaver's knots, since she's paid by the knot. An **admin** gives out the roles, and can do all that a designer can to anyone's rug.

## Weaving a first row

You need Stet, and Node 22.15 or later. Start the app from this folder:

    ADMIN_EMAIL=you@example.com ADMIN_PASSWORD=a-long-password stet run

1. Open http://127.0.0.1:8080, and sign in with that address and password.
2. Under People, invite Ana at ana@example.com and Bea at bea@example.com. The terminal prints a link for each, in place of mail. Open each link in a browser or a browser profile of its own, set a password, and sign in with it.
3. In your own window, choose Rugs and then New rug. Name it Garden, type this pattern, and press "Save the rug". Each line is a row, and `3R` is three red knots.

       3R 2B 3G 2Y
       2B 3R 2Y 3G

4. Press "Assign weavers", choose Ana for the left and Bea for the right, and press Assign. You can't seat yourself, since you may change the pattern.
5. Each weaver opens Garden, and sees "Row 1 of 2". Ana's runs are 3 red and 2 blue, and Bea's are 3 green and 2 yellow.
6. Ana presses "I've finished row 1". She sees "Waiting for Bea", and Bea sees "Ana has finished, and is waiting for you."
7. Bea presses hers, and both see "Row 2 of 2". Ana now has 2 blue and 3 red, and Bea has 2 yellow and 3 green. Your page says that 1 of 2 rows is woven, with 10 knots to go, and Tally gives each weaver 5 knots.

A weaver can also use a page turner's pedal, or a keyboard. Next is Page Down or the right arrow. It steps to her next run, and on her last run it marks her part finished. Previous is Page Up or the left arrow. It steps back, or takes back her mark.

Anyone can join by herself as a weaver, unless share/joining.stet says otherwise. Designers can invite and disable weavers, and admins can demote or disable each other.

## Limits

- **A part's pay goes to whoever marks it,** even if she took it over half tied. So a newcomer who takes back the mark that she found, and marks again, gets that pay from the weaver who tied it. The history shows neither press.
- **The tally never goes back to an earlier day.** If a weaver presses while the server's clock is ahead, everyone's gains and losses go to that later day until it comes, and can't be moved. Setting the time zone back past midnight does the same. The Tally page tells designers when this is happening.
- **A rug's name such as `May 5` may become a date** when the tally's download is opened in a spreadsheet.
- **A change to the pattern ends the chance to withdraw a report of unpicking,** and the editor doesn't warn the designer of that.
- **The server knows marks, and not knots.** A paused row with no mark can be changed even if some of it is tied, and so can a row that's been reported unpicked.
- **The app can't tell when one person has two accounts.** A designer who weaves under a second one can report rows unpicked, and then change them.
- **On plain HTTP, two tabs share one unsaved pattern, and a weaver's screen may sleep.** Neither happens on HTTPS or localhost, unless her device refuses to stay on.
- **A row that was both reported and then changed under an earlier release** may have no warning against a second report.
- **The history and the tally grow without limit,** and the server keeps them in memory.

## What's proved

`stet prove --thorough` proves these things about the server. A *press* is a weaver marking her part, taking that back, reporting unpicking or withdrawing a report.

- **The two parts cover the row.** The runs that the two weavers are sent have each knot just once, in the pattern's color (src/coverage.stet).
- **Neither gets ahead.** Apart from a withdrawal, a rug moves on only when two different people have marked its two parts, and then by one row. Each can mark or take back only her own part (src/rules/weaving.stet). A mark from an up-to-date screen at a running loom is accepted (src/weaving.stet).
- **A repeated press never skips a row.** A press that has counted never counts again. Once a row is woven or unpicked, or a report is withdrawn, every press from before that is refused (src/repeats.stet).
- **Unpicking moves both back** by just the rows reported. Only the weaver who made the latest report can withdraw it, and that brings back the row, its division and its mark as they were (src/weaving.stet).
- **Woven rows can't change.** No request changes or removes a finished row, a row with a marked part, the row on a running loom, or their colors. Whoever may change the pattern can't undo a finished row or someone else's mark (src/rules/designs.stet).
- **Only its designer or an admin sets up a rug,** and doing so never moves it or touches a mark (src/rules/access.stet, src/plans.stet and src/looms.stet).
- **A weaver is sent a warning** when her paused row is changed, when she takes over a side of an unfinished rug, and while she's on the row that the latest report brought her to (src/rules/warnings.stet and src/rules/reports.stet).
- **The row and runs that a weaver is sent reveal nothing of a later row,** or of a rug where she has no seat, though she does get her rug's length and all 26 of its yarns (src/privacy.stet). The figures that are added up for her are all her own (src/tally.stet).
- **The knots still needed** in each color are all of its knots, less those in finished rows and a marked part (src/rugs.stet).
- **A rug's credits add up to its tied knots,** and a mark credits its part to the weaver who made it. Her figures change by just what she gains or loses, and never for a day that has ended (src/rugs.stet, src/weaving.stet and src/rules/tally.stet).
- **The history is true.** Each woven row, unpicking, withdrawal, change of weavers or pattern, pause and resumption adds one entry, with the right rows, who did it and when. No entry changes or goes while its rug exists (src/rules/history.stet).

The proofs trust Stet's sign-in, its store and the server's clock, and cover only calls that don't panic. Three rules are checked each time that a rug is built: its weavers are two people, each has a knot, and whoever marked one part isn't seated at the other. The proofs rest on those checks, and show that assigning, pausing and the presses never fail them.

## What's only tested

`stet test --thorough --scripts` runs the tests, which need Chromium and Python 3. They compare the server and the page with plain models, and cover these things that no proof does.

- Everything on the page is only tested. That includes the runs and warnings that it shows and speaks, the pedal, double presses and Undo. No test uses a real pedal or a device's voice, or checks that a screen stays on.
- Reading a typed pattern is only tested, and so is accepting a designer's fair changes.
- Working out today's date and finding a period's days are only tested, as are the tally's lines for each rug, their order and the download, and that no credit is negative.
- It's only tested that a visitor sees nothing, that only designers and admins see email addresses, and that nothing leaks through a weaver's other replies, such as her tally or a refused press.
- Overlapping calls, crashes, restarts and opening an earlier release's rugs are only tested, and so is the absence of any other panic.

## Putting it online

`stet release` builds the server as out/main, with the page inside it. Stet's pages are still experimental. For a hosting service, run `stet release --verify --target x86_64-linux-gnu` and then `stet deploy docker`, which adds a Dockerfile and out/backup. Those two commands need Stet's extra tools, which are a separate download. Ship everything in out/, and give it these environment variables.

- HOST=0.0.0.0 serves other machines, and PORT is 8080 by default. HOSTS lists the names that people call it by, separated by commas, such as rugs.example.com. The server refuses any other, apart from an address or a local name such as localhost.
- STET_BEHIND_PROXY=https says that a proxy in front of it handles TLS. With no proxy, as on a local network, set it to `none`. Passwords and cookies then travel unencrypted.
- DATA is the folder that it saves in, which has to be on a disk that lasts. After the first start, set DATA_THERE=1, so that it won't start empty if that disk is missing. Back it up with `out/backup --from FOLDER --to NEW_FOLDER`, and never with cp. Do that before an upgrade too, since an earlier release may not read what a later one saves.
- TZ is the workshop's time zone, such as `Asia/Kathmandu`, which decides the tally's days. Set it before the weavers begin, since changing it doesn't move knots that are already counted. The default is the machine's own zone, which in a container is usually UTC. The server doesn't start if /usr/share/zoneinfo has no file for it, so in an image without those, give a POSIX rule such as `TZ=NPT-5:45`.
- ADMIN_EMAIL and ADMIN_PASSWORD add an admin. Use an address that's yours, since its mail can reset the password. If no admin can sign in, a new address adds another.
- SMTP is the mail relay's HOST:PORT, and SMTP_LOGIN is user:password@HOST if it needs a login. MAIL_FROM is the sender's address, and SITE_URL is where a mail's links lead.

## Reading the code

NOTES.md has the rules in full. Start with src/rug.stet and src/moves.stet, which keep the weavers' place. src/credit.stet, src/figures.stet and src/tally.stet keep the tally. src/state.stet has the tables, and src/rules/ has the rules that every change has to pass, even one that's added later. src/access.stet says who may see what, and a new way to read a rug has to be added to src/privacy.stet. share/ has patterns and runs. The page is in site/src/, where pedal.stet says what each key does, and rests.stet says when a press is ignored.

The page uses Stet's look, data tables, code field, undo, saved drafts, zoomable frame, dialogs and menus. It leaves out these other parts:
- Toasts would pile up over Undo on a phone, and the editor's halves have to stack there, so it has no resizable panes.
- Shortcuts hear only the element that they're on, and the pedal has to work from the top bar too.
- Rugs are tiles and not a data table, since people know a rug by its picture. The tally has a table for each weaver, since a group's heading cuts her name short on a phone.
- Weavers are chosen in a plain select and not a combobox, since a workshop has few.
