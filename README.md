# Weaver's Place

A web app for a rug workshop. It reads out each row of a rug as runs of colored knots, and divides it between the two weavers who share the loom.

- **A designer** types a pattern as rows of color letters, sees it drawn, and assigns two weavers. She follows the rug's progress and the knots still needed in each color, and can change the rows that aren't woven yet.
- **A weaver** sees her part of the row as "5 red, 3 blue", or has it read aloud. She taps a run to keep her place, marks her part finished, and reports any unpicking.
- **An admin** can do all that a designer can, to anyone's rug, and gives out the roles.

## Starting it

    ADMIN_EMAIL=you@example.com ADMIN_PASSWORD=a-long-password stet run --watch

Open http://127.0.0.1:8081 and sign in. Invite two weavers under People, and open their links, which are printed in place of mail. Then choose New rug, and Use an example. It needs Node 22.15 or later.

Anyone can also join by herself, as a weaver with no rugs, unless share/joining.stet says otherwise. Designers can invite and disable weavers. Admins can demote or disable each other.

## What's proved and what's tested

Run `stet prove --thorough` and `stet test --thorough --scripts`. The tests need Chromium and Python 3.

| Rule | Proved | Only tested |
|-|-|-|
| The two parts cover every knot exactly once | For the function that divides a row, and that a part's runs cover it in the pattern's colors | That each weaver is sent her own part of the right row |
| Neither gets the next row until both have finished | No mutation moves a rug on except by one row, by one weaver, when the other part is marked. The function that gives a weaver her rows gives no more than the woven ones and one | That no other reply gives away a later row |
| A repeated press never skips a row | Sending the same press again changes nothing, a press from another turn is refused, and every change of row begins a later turn | That the page sends the turn that it showed, and ignores a double tap |
| Unpicking moves both back | It goes back by just the rows reported and clears both marks, and a second report from that turn is refused | That the dialog sends what was entered |
| Woven rows can't change | No mutation changes or removes a locked row, or its colors | That the other rows can be changed |
| Who may change a rug | Only its weavers move it forward or back, and only its designer or an admin sets it up | Who may see it |
| Knots still needed | A color's count is all of its knots, less those tied | The table and totals that show it |

Nothing about the page is proved. Its tests check the words that are read aloud, but not a device's voice, or that its screen stays on.

## Reading the code

Start with src/rug.stet and src/moves.stet, which keep the weavers' place. src/state.stet and src/rules.stet have the rules that each change has to pass, and src/access.stet says who may see what. share/ has patterns and runs, and site/ is the page. NOTES.md lists the rules and the open questions.

The page uses Stet's look, data tables, code field, zoomable frame, dialogs, menus, toasts and shortcuts. Rugs are tiles and not a data table, since people know a rug by its picture. Weavers are chosen in a plain select and not a combobox, since a workshop has few. The editor has no resizable panes, since its halves have to stack on a phone.

## Putting it online
Stet's pages are experimental, and `stet doc KNOWN.pages` lists their known bugs.

For a hosting service, run `stet release --verify --target x86_64-linux-gnu` and then `stet deploy docker`, which adds a Dockerfile and out/backup. Ship everything in out/, and give it these settings. `stet doc DEPLOY BACKUPS` has the rest.
- HOST=0.0.0.0 serves other machines, and PORT is 8080 by default. HOSTS lists the names that people call it by, separated by commas, such as notes.example.com or a router's nas.lan or nas.fritz.box. The server refuses any other, apart from an address or a local name such as localhost.
- STET_BEHIND_PROXY=https says that a proxy in front of it handles TLS. With no proxy, as on a local network, set it to `none`. Passwords and cookies then travel unencrypted.
- DATA is the folder that it saves in, which has to be on a disk that lasts. After the first start, set DATA_THERE=1, so that it won't start empty if that disk is missing. Back it up with `out/backup --from FOLDER --to NEW_FOLDER`, and never with cp.
- ADMIN_EMAIL and ADMIN_PASSWORD add an admin. Use an address that's yours, since its mail can reset the password. If no admin can sign in, a new address adds another.
- SMTP is the mail relay's HOST:PORT, and SMTP_LOGIN is user:password@HOST if it needs a login. MAIL_FROM is the sender's address, and SITE_URL is where a mail's links lead.
