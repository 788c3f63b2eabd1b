# Weaver's Place

A web app for a rug workshop. It reads out each row of a rug as runs of colored knots, and divides it between the two weavers who share the loom.

- **A designer** types a pattern as rows of color letters, sees it drawn, and assigns two weavers. She follows the rug's progress and the knots still needed in each color, and can change the rows that aren't woven yet. She sees whom each rug's knots are credited to, and every weaver's tally, which she can download for a spreadsheet.
- **A weaver** sees her part of the row as "5 red, 3 blue", or has it read aloud. She keeps her place and marks her part finished, by tapping or with a pedal, and reports any unpicking. She can withdraw a mistaken report, and is warned if she takes over a part that may be half tied. She sees her own tally, and nobody else's.
- **An admin** can do all that a designer can, to anyone's rug, and gives out the roles.

Whoever may change a rug's pattern, which is its designer or any admin, can't be given a seat at it.

## The pedal

A weaver can weave a whole rug with a page turner's pedal, or a keyboard.

- **Next** is Page Down or the right arrow. It steps to her next run, and on her last run it marks her part finished. That's the last in the direction that she reads from, and the voice says "Last run." as she steps to it. Next does nothing while she waits for her partner, in a pause, or on a finished rug.
- **Previous** is Page Up or the left arrow. It takes her mark back whenever "I pressed too soon" is offered, and she's then on the run that she had reached. Otherwise it steps back.

These count just as the buttons do. A pedal that's held down never goes on to mark her part or take a mark back, and a double press doesn't carry into the next row. Next doesn't mark for half a second after a key brings her to her last run, and neither key steps or marks for two seconds after a new row arrives. Those presses are dropped. Tapping a run never marks anything.

The keys work whenever no dialog or menu is open, and each step brings her run into view.

## The tally

Weavers are paid by the knot. Marking a part credits its knots to the weaver who marked it. **She gets the whole part, even if she took it over half tied.** Taking a mark back, or reporting unpicking, takes those knots from whoever was credited with them, and withdrawing the report gives them back. Knots that were tied before the tally was kept are credited to "Before the tally", and taking them out costs nobody.

The Tally page has each weaver's knots tied, unpicked and net, for any period. Each gain or loss belongs to the day on which it happens, so today's unpicking never alters last month, and a figure can be negative.

**Days are in the server's time zone.** Set it with TZ, as in `TZ=Asia/Kathmandu`, before the weavers begin. Without that it's the machine's own zone, which in a container is usually UTC. Changing it later doesn't move knots that are already counted.

**The tally never goes back to an earlier day.** If a weaver presses while the server's clock is ahead, and it's then corrected, every weaver's gains and losses go to that later day until it comes, however far off it is. They can't be moved afterwards. Meanwhile the Tally page tells designers so, and names the day. Setting the zone back past midnight does the same.

## Limits

- **A rug's name such as `May 5` may become a date** when the tally's download is opened in a spreadsheet.
- **A newcomer who takes back the mark that she found, and marks again, gets that part's pay.** The weaver who tied it loses it, and the history shows neither press.
- **A designer's change to the pattern ends the chance to withdraw a report,** and the editor doesn't warn her of that.
- **On plain HTTP, two tabs share one unsaved pattern, and a weaver's screen may sleep.** Neither happens on HTTPS or localhost, unless her device refuses to stay on.
- **A row that was both reported and then changed under an earlier release** has no warning against a second report, since that release didn't keep it. Later reports do.

## Starting it

    ADMIN_EMAIL=you@example.com ADMIN_PASSWORD=a-long-password stet run --watch

Open http://127.0.0.1:8081 and sign in. Invite two weavers under People, and open their links, which are printed in place of mail. Then choose New rug, and Use an example. It needs Node 22.15 or later.

Anyone can also join by herself, as a weaver with no rugs, unless share/joining.stet says otherwise. Designers can invite and disable weavers. Admins can demote or disable each other.

A rug's history has no limit, and the server keeps all of it in memory. So it is with the tally, which has a row for each day that a weaver works on a rug.

## What's proved and what's tested

Run `stet prove --thorough` and `stet test --thorough --scripts`. The tests need Chromium and Python 3.

A *press* is a weaver marking her part, taking that back, reporting unpicking or withdrawing a report. A new *turn* starts whenever a row is begun, even the same row again, and each press names the turn that was on her screen. The proofs are all about the server.

| Rule | Proved | Only tested |
|-|-|-|
| The two parts cover every knot exactly once | Between them, the runs that the two weavers are sent have each knot of the row just once, in the pattern's color | That the page shows and speaks those runs and keeps her place among them, that a typed pattern is read rightly, and that rewriting it with counts changes no knot |
| Neither gets the next row until both have finished | Apart from a withdrawal, no request moves a rug on unless two different people have marked its two parts, and then only by one row. A weaver is sent the design's own rows, and none beyond the one on the loom | |
| A repeated press never skips a row | A press that has counted never counts again, whatever has happened in between. A press from another turn or side is refused, and every change of row starts a new turn, as does a row that's added to a finished rug. A mark from an up-to-date screen at a running loom is accepted | That the page sends the turn that it showed, and ignores a double tap. Calls that overlap, and crashes |
| Each marks only her own part | No request lets her mark or take back the other part. Taking back clears her part's mark, and moves neither weaver | |
| The pedal does what the buttons do | Nothing about the pedal itself. The rules here hold for any press, however it's made | That its marks count as the buttons' do. Which key steps, marks or takes back, and that a whole rug can be woven with it. Double presses, presses as a row arrives, and a key that's held down. That the keys work wherever the focus is, but not in a dialog or a menu. That her run is in view after each step, in Chromium on screens from 320 pixels wide or 260 high |
| Unpicking moves both back | It goes back by just the rows reported and clears any mark, and a second report from that turn is refused, whoever sends it | That the dialog sends what was entered, and that both weavers are told |
| A second report is warned of | Both weavers are sent the warning from a report until both have finished the row that it brought them to, whatever the designer does, and at no other time. A withdrawal puts it back as it was before that report | That the dialog shows it, and still does after a restart. A second report that's made after the warning counts |
| A withdrawal only undoes its report | Only the weaver who made the latest report can withdraw it, and only once. That brings back the row, its division and its mark as they were, in a new turn. She can after any pauses, but not after a mark, or a change to the pattern, its colors, the weavers or the division | That she still can after a restart or a new name. That the page offers it, tells both weavers and puts them back on their runs. That an earlier release's report can't be withdrawn |
| A weaver who takes over is warned | She's sent the warning from when her side changes hands on an unfinished rug, until it's marked or a row is begun. Otherwise she's sent it only if a withdrawal brings it back | That the page shows and speaks the warning beside any other, and that her partner keeps her run |
| Woven rows can't change | No request changes or removes a finished row, one with a part marked, or the row on a running loom, or their colors. If a paused loom's row is changed, redivided or removed, a new turn starts, and its weavers are sent a warning | That the other rows can be changed, and that the page shows the warning |
| Whoever may change a pattern can't unlock it | No request of hers undoes a finished row, or a mark that isn't in her name. She can't be given a new seat. If she already has one, she can mark her part and take back her own mark, but can't report unpicking | That she's told why, that she can keep her seat, and that another designer can be seated |
| Who may change a rug | Only its weavers move it forward or back, and only its designer or an admin sets it up. Assigning, pausing and editing never move it, touch a mark or redivide a locked row, even for a designer who has a seat. A change that's accepted is saved as it was read | Reading the pattern that she typed, and that her fair changes are accepted |
| Who may see a rug | The row and runs that a weaver is sent reveal nothing of a later row, or of a rug where she has no seat. Her list has just her own rugs. She's refused another rug's history as if that rug didn't exist, and learns nothing by asking for a designer's view of the rugs | That nothing leaks through the order of her list, her own rugs' histories or the reply to a press or a change. That a visitor sees nothing, and that only designers and admins see email addresses |
| Knots still needed | The designer is sent each of the pattern's colors once, with all of its knots less those in finished rows and a marked part | The table and totals that show it |
| Every tied knot is credited once | Marking a part credits just that part, as its row is divided, to the weaver who marks it. No other request changes whose a part is. A designer is sent each weaver's own credits, and they add up to the knots in the finished rows and a marked part | That no credit is negative. The names, their order and the table that shows them. That an earlier release's knots go to "Before the tally" |
| A weaver's figures follow her credits | Marking and taking back change her tied, and reporting and withdrawing her unpicked, by just what she gains or loses. No request that leaves a rug's weaving alone changes its figures. Her "In all" is the sum of the days that were found for her | Finding the days of a period, and the lines for each rug. The order, the page and the download, and that no name in it runs as a formula |
| A day that has ended never changes | The server keeps one day open, and never goes back to an earlier one. No request changes another day's figures or removes any, even if their rug is deleted. A press counts for today, or for the open day if that's later. Asked for that later day, the server gives it to a designer and not to a weaver | Working out today's date in the server's zone. That only a gain or a loss moves the open day on, so that it's the latest with figures. That the Tally page names the later day, in any period |
| A weaver sees only her own tally | The figures that are added up for her are all her own. Looking up a rug's name gives her none where she has no seat | That she's sent nothing more, that she can't download, and that a visitor gets nothing |
| A division that's waiting for the next row goes on waiting | Assigning with the same division leaves the row, its division and its turn alone. Editing doesn't redivide the row on the loom, unless the rug's width changes | That the weaver who stays keeps her run |
| The history is true | No request changes an entry, or removes one while its rug exists. Each woven row, unpicking, withdrawal, change of weavers or pattern, pause and resumption adds one, with the right rows, who did it and when | Its order, names and wording on the screen, and the reason for an unpicking |

Where the proofs stop:
- **The server knows marks, and not knots.** A paused row with no mark can be changed even if some of it is tied. So can any row that a weaver reports unpicked.
- **The server takes its clock's word for the day.** It only notices that the clock or the zone has been set back if a later day already has figures.
- **The app can't tell when one person has two accounts.** A designer who weaves her rug under a second one can report its rows unpicked, and then change them.
- **Nothing about the page is proved.** Its tests check the words that are read aloud, but not a device's voice, or that its screen stays on.
- **Some rules are checked at run time,** each time that a rug is built: that its weavers are two people, that each has a knot, and that whoever marked one part isn't seated at the other, both now and where a withdrawal would return to. The proofs rest on those checks, and cover only calls that don't panic. It's proved that assigning, pausing and the weavers' presses never fail them. Beyond that, it's only tested that no request panics.
- **A mark that the first release saved has no name.** It's taken to be that of the weaver on its side, but she can't take it back if she may change the pattern.
- **Reading an earlier release's rugs is only tested,** in src/old_rugs.tests.
- **A weaver is sent her rug's length and all 26 of its yarns,** even those that only later rows use. A designer who weaves can see the whole pattern.
- **They trust Stet's sign-in and its store.** What's said of "no request" also covers any kind that's added later, but a new way to read a rug has to be added to src/privacy.stet.

src/model.tests compares the whole server with a plain model of a loom and its tally, and src/races.tests does so while both weavers and the designer act at once. src/bookmark.tests, src/bounce.tests, src/warnings.tests and src/editor.tests compare the page with models too.

## Reading the code

Start with src/rug.stet and src/moves.stet, which keep the weavers' place. src/credit.stet says whose each tied knot is, src/figures.stet counts them by day, and src/tally.stet adds up a period. src/state.stet lists the rules that each change has to pass, src/rules/ has them by subject, and src/access.stet says who may see what. src/coverage.stet, src/repeats.stet and src/privacy.stet are only there to be proved. share/ has patterns and runs, and site/ is the page, where site/src/pedal.stet says what each key does. NOTES.md lists the rules.

The page uses Stet's look, data tables, code field, undo, saved drafts, zoomable frame, dialogs and menus. The editor tells of a mirror in a line below its tools, and not in toasts, which pile up over Undo on a phone. The pedal doesn't use its shortcuts, whose handler hears only the element that it's on, and so not the top bar. Rugs are tiles and not a data table, since people know a rug by its picture. Weavers are chosen in a plain select and not a combobox, since a workshop has few. The tally has a data table for each weaver, and not one in groups, whose headings cut her name short on a phone. The editor has no resizable panes, since its halves have to stack on a phone.

## Putting it online
Stet's pages are experimental, and `stet doc KNOWN.pages` lists their known bugs.

For a hosting service, run `stet release --verify --target x86_64-linux-gnu` and then `stet deploy docker`, which adds a Dockerfile and out/backup. Ship everything in out/, and give it these settings. `stet doc DEPLOY BACKUPS` has the rest.
- HOST=0.0.0.0 serves other machines, and PORT is 8080 by default. HOSTS lists the names that people call it by, separated by commas, such as notes.example.com or a router's nas.lan or nas.fritz.box. The server refuses any other, apart from an address or a local name such as localhost.
- STET_BEHIND_PROXY=https says that a proxy in front of it handles TLS. With no proxy, as on a local network, set it to `none`. Passwords and cookies then travel unencrypted.
- DATA is the folder that it saves in, which has to be on a disk that lasts. After the first start, set DATA_THERE=1, so that it won't start empty if that disk is missing. Back it up with `out/backup --from FOLDER --to NEW_FOLDER`, and never with cp. Do that before an upgrade too, since an earlier release can't read what this one saves.
- TZ is the workshop's time zone, which decides the tally's days. The server doesn't start if /usr/share/zoneinfo has no file for it. In an image without those files, give a POSIX rule, such as `TZ=NPT-5:45`.
- ADMIN_EMAIL and ADMIN_PASSWORD add an admin. Use an address that's yours, since its mail can reset the password. If no admin can sign in, a new address adds another.
- SMTP is the mail relay's HOST:PORT, and SMTP_LOGIN is user:password@HOST if it needs a login. MAIL_FROM is the sender's address, and SITE_URL is where a mail's links lead.
