# Remake Log

Remake Log is a cabinet shop's shared log of spoiled parts. Someone taps the ruined part on an exploded drawing and says what happened. The sawyer sees what to cut again, and the finisher sees what isn't worth spraying. If the part is a front that was cut in sequence with others, so that the grain runs across them, the whole set is called back.

It's a web app with four main screens, and each follows the others live.
- **Kitchens** draws each kitchen and its cabinets, and is where parts are reported. The foreman also adds cabinets here, corrects parts, changes a cabinet's fronts to another sheet, adds extra parts and matches fronts.
- **Saw** lists what has to be recut, by material and thickness, with the cabinets that are waiting. It can be printed.
- **Booth** tells the finisher which fronts not to spray, which to check first, and which are cleared.
- **Log** keeps every remake, and counts the last month's causes.

## Try it
You need Stet, the language that it's written in, and Node 22.15 or later. Start it from this folder:

    ADMIN_NAME=Flo ADMIN_EMAIL=flo@example.com ADMIN_PASSWORD=a-password stet run

1. When it prints `ready 8080`, open http://127.0.0.1:8080. Sign in as flo@example.com with the password `a-password`. You're now Flo, the foreman.
2. Press "Load the sample kitchens".
3. In Alder Street's drawing, tap cabinet B2, and then tap part 2, its middle drawer front. The panel warns you that the top and bottom fronts will be called back with it.
4. Choose "Chipped edge", and press "Report it spoiled". You're told "Reported. All 3 fronts of its set are on the saw's list as entry 1."
5. Open Booth. The set is held there, under "Don't spray 3 fronts. 2 of them look fine, but are being recut with their sets."
6. Only a sawyer can mark parts recut, so invite one. Press your name, choose People, and invite Sam at sam@example.com with the role Sawyer.
7. The invitation is printed in your terminal, in place of being mailed. Open the link that's between its quotation marks, and set a password. Press "Sign in with it", and sign in as sam@example.com.
8. Sam starts at Saw, which has the three fronts under "White oak veneer, 19 mm", in the order to cut them. Press "Mark recut", and then "Yes, recut". The screen now says "Nothing to recut".
9. Open Booth again. The fronts are cleared as "New from the saw", with a reminder to scrap the old ones.

Press Ctrl-C to stop the server. It saves in the folder data/, so delete that to start again.

## The shop's words
- A **front** is a door, a drawer front or a sprayed extra. Only fronts go to the booth, and only they can be matched.
- An **extra** is a part that the foreman adds to a cabinet, such as a filler or an end panel.
- A **set** is two or more fronts that are cut in order from one sheet.
- A part's **sheet** is its material and thickness. Its size is in millimeters, with the length along the grain first.
- An **entry** is one trip to the saw, for one part or one whole set. The first report starts it, and later reports on those parts join it while it's **owed**.
- A report is **open** until it's withdrawn or its entry is recut. An entry closes when the sawyer **marks** it recut, or when its last open report is withdrawn, which **releases** it. A report after that starts a new entry.

NOTES.md says who may do what, and has the rest of the rules.

## Limits
- A piece only counts as a replacement once it's marked recut, so mark parts before handing them out.
- Nothing checks that a set fits one sheet.
- The log can't know what else has been cut, so "Check before spraying" only has fronts that were recut or released in the last week. If you change any other front after it's been cut, tell the finisher, or report it.
- Withdrawing a new report on a recut set hides "Scrap the old fronts".
- Narrow cabinets' codes can overlap on the elevation, which is a kitchen's drawing.
- Correcting an owed, matched front's sheet says to undo the set, and doesn't say to withdraw its reports first.
- A change that's put back leaves no sign at the saw, though a printout may have had it.
- A report that's overtaken by a recut may only be told that something has changed.
- The log's search leaves out sheets, sizes and who recut.
- Kitchens' names that differ only by inner spaces are both accepted.

## What's proved
A proved statement holds for every input, and not just for those that a test tried. The proofs are about the server, from what it has saved to what it sends. They take Stet's storage and sign-in on trust, and say nothing about a request that ends in an internal error.

**What's owed.** A part is owed only once, and just while an open report is on it or on another front of its set. So a set is owed whole, and a withdrawal releases only what no other report needs. A front is in one set at most, and a set's fronts share a kitchen and a sheet that has grain. A set doesn't change while it's owed.

**Reports.** Anyone's report on a real part is saved as it was told, and calls back that part's set and nothing else. It's only refused if the part has been recut since the form was opened, or if it says "Something else" and has no note. Its author or the foreman can withdraw it while it's open, and nobody else can. Nobody reports, withdraws or recuts in another's name, and no report is rewritten or removed.

**Recuts.** Only a sawyer can mark entries recut. A mark goes through just when its entries are owed, and the sawyer was shown their parts' present sizes and sheets, and every open report after each entry's first. It marks just those entries, and changes nothing if it's refused. A closed entry is kept for good, and goes on showing the sizes and the sheet that it closed with, even if it was saved before parts could be corrected.

**The saw.** The summary has every part that's owed and no other, once each, under its own sheet and at its present size. It says truly whether each is spoiled or only called back. A cabinet is listed as waiting just while one of its parts is owed. Each part is sent with its own name, cabinet and kitchen, and each report with its own cause and note. That's true of the don't-spray list and of an entry's own screen too.

**The booth.** The don't-spray list has every front that's owed, and nothing else. A cleared front isn't owed, and was recut or released, as its row says. It has the size and the sheet that it was last recut at, if it ever was, and a released one also has those that its entry began with. A front under "Check before spraying" isn't owed, does differ in one of those ways, and is given with its present size and sheet.

**Kitchens and sets.** Only the foreman changes kitchens, cabinets, parts and sets. A kitchen's materials never change, and adding or renaming one never makes two share a name. A cabinet that's in the log is kept, with its code, its design and its outside size. A set that's accepted is saved in the order that it was sent, and making or undoing one changes no other.

**Corrections and extras.** A part's number never comes to mean another part. Only its size and its sheet can change. Each change is recorded with who made it, when, and from what to what, and saving no change records nothing. The foreman's correction of a real part is saved as it was entered, makes nothing owed and changes no other part. It's only refused if it would change the sheet of a front in a set, or if the part has been corrected since the form was opened. An extra that's accepted is saved as it was entered, under a new number. The foreman can remove any extra that's in no entry and no set. No other part is ever removed from a cabinet.

**Changing a cabinet's fronts.** Every front ends up on the chosen sheet at the size that it had, and keeps its own thickness if none was given. No other part, set, report or kitchen changes. The foreman is only refused if a front has been corrected since the form was opened, if one that would change is matched with another cabinet's, or if a matched one would move to a sheet with no grain. Then nothing is saved.

A size or a text that's outside its limits is refused before these rules apply. The server takes the page's word for what someone was shown, and for when their form was opened.

## What's only tested
Two rules are checked whenever anything is saved, but aren't proved. Only the foreman sets someone else's name, and no two cabinets in a kitchen share a code. The rest is only tested:
- Visitors see nothing and can't join. Only the foreman invites people, gives roles or learns an email address.
- Kitchens and cabinets are saved as they were entered, and each design's parts have the right sizes. The limits on sizes, names and extras hold, a design's own parts never count as extras, and two kitchens that were saved with one name still work.
- A part's corrections are counted and listed rightly, and "Corrected from" gives the right size.
- Every front that closed in the last week and isn't owed again is either cleared or to be checked. The booth gives the right earlier size for it, and says when to scrap the old fronts.
- Each refusal names the right entry or front, and following its advice keeps every spoiled front owed.
- The lists are in order, and have the right people and times. The header's counts, a cabinet's key and list of entries, the log's table and its search are right.
- The page shows what the server sent, names each part rightly, and tells the server truly what each form was opened on. The drawings are right, a cabinet's key can be read at any width, and the reason why a report wasn't saved stays in sight.
- Each printed page names its own sheets. A browser that doesn't repeat a table's header still prints the sheet in each entry, but not again where one entry runs over a page.

The tests also play random days in the shop, and compare each screen's data with a plain model after every step. Others have people act at the same moment, lose the network or crash the server. The page has only been tried in Chromium.

## Working on it
The tests also need Chromium and Python 3.10 or later.

    stet run --watch       # serves it at http://127.0.0.1:8081, and follows your edits
    stet prove             # proves the claims
    stet test --scripts    # runs the tests, and then the built server
    stet accept            # records the saved types, after they change
    stet release           # writes a release of the server, with the page in it, to out/

- src/ is the server. Start with entry.stet and state.stet, which lists the rules that every change has to pass, and then read reports.stet and saw.stet. src/state/ has the rows, the indexes and the lookups, and access.stet says who may do what.
- A function's claims are at its top. src/sound.stet says how the saved rows agree, src/proofs/ has the lemmas, and proofs/found/ keeps the proofs that took a long search.
- src/rules.stet, src/audit.stet, the spec functions and the model in src/days.tests resemble the code that they check. Keep them apart from it, so that one slip can't change both.
- share/ has the materials, causes, parts and cabinet designs, which both sides use.
- site/ is the page, which starts in site/src/app.stet. The drawings are worked out from each cabinet's real parts, in site/src/drawing/.
- Each feature's tests are beside it, and the helpers that they share are in src/testing/. test/ has the scripts that run the built server, and test/support/ what those share.

The page uses Stet's look, data table, zoomable frame, dialogs, menus and toasts, with four exceptions. The saw's tickets aren't a data table, since a set has to stay together as one block of several lines. The report form isn't a `dialog.Sheet`, which is modal, since you need to see the drawing and tap another part while it's open. The extras' loose panels are outside the zoomable frame, so that they stay a finger wide and don't shrink the cabinet. The warning that a report may not have been saved isn't a toast, which would cover the form on a phone and go at a reload.

## Putting it online
Stet's pages are experimental.

For a hosting service, run `stet release --verify --target x86_64-linux-gnu` and then `stet deploy docker`, which adds a Dockerfile and out/backup. Ship everything in out/, and give it these settings. `stet doc DEPLOY BACKUPS` has the rest.
- HOST=0.0.0.0 serves other machines, and PORT is 8080 by default. HOSTS lists the names that people call it by, separated by commas, such as remakes.example.com or a router's nas.lan or nas.fritz.box. The server refuses any other, apart from an address or a local name such as localhost.
- STET_BEHIND_PROXY=https says that a proxy in front of it handles TLS. With no proxy, as on a local network, set it to `none`. Passwords and cookies then travel unencrypted.
- DATA is the folder that it saves in, which has to be on a disk that lasts. After the first start, set DATA_THERE=1, so that it won't start empty if that disk is missing. Back it up with `out/backup --from FOLDER --to NEW_FOLDER`, and never with cp. Do that before an upgrade too, since a release from before corrections won't start on data that this one has added to.
- ADMIN_EMAIL and ADMIN_PASSWORD add a foreman, and ADMIN_NAME names them. Use an address that's yours, since its mail can reset the password. If no foreman can sign in, a new address adds another. Foremen can demote or disable each other.
- SMTP is the mail relay's HOST:PORT, and SMTP_LOGIN is user:password@HOST if it needs a login. MAIL_FROM is the sender's address, and SITE_URL is where a mail's links lead. Nobody can be invited without these. A shop with no relay can set SMTP=log, and hand out the links that the server prints.

Only run a proved release on the shop's real data, and never a build from `stet run`. The proofs assume that what's already saved keeps the rules, and the server only checks that when it starts with changed rules or tables.
