# Remake Log

A cabinet shop's shared log of spoiled parts. Someone taps the ruined part on an exploded drawing and says what happened. If it's a front that was cut in sequence with others, the whole grain-matched set is called back. Every screen follows the others live.

- **Kitchens** draws each kitchen, and each cabinet as a plate from a workshop manual. Parts are reported here, and the foreman adds cabinets, corrects sizes and sheets, changes all of a cabinet's fronts to another sheet, adds extra parts such as fillers, and matches fronts.
- **Saw** lists what's owed by material and thickness, with the cabinets that are waiting. It prints, and each page names its own sheets.
- **Booth** shows the finisher which fronts aren't worth spraying, which are again, and which to check first because their size or sheet has changed.
- **Log** keeps every entry, and counts the last month's causes.

NOTES.md has the rules, and who may do what. The log has three limits:
- A piece only counts as a replacement once it's marked recut, so mark parts before handing them out.
- Nothing checks that a set fits one sheet.
- The log can't know what else has been cut, so "Check before spraying" only has fronts that were recut or released in the last week. If you change any other front after it's been cut, tell the finisher, or report it.

## Starting it
It's written in Stet. Its tests and `stet run --watch` need Node 22.15 or later, and the tests also need Chromium and Python 3.10 or later.

    ADMIN_NAME=Flo ADMIN_EMAIL=flo@example.com ADMIN_PASSWORD=a-password stet run --watch

Open http://127.0.0.1:8081, sign in as that foreman, and press "Load the sample kitchens". Then invite a sawyer, a finisher and a bench hand from People, in the menu under your name. `stet run` prints each invitation in place of mailing it.

    stet prove             # proves the claims
    stet test --scripts    # runs the tests, and then the built server
    stet accept            # records the saved types, after they change
    stet release           # writes a release of the server, with the page in it, to out/

## What's proved, and what's only tested
The proofs are about the server, from its saved rows to its replies. They take Stet's store and sign-in on trust, and say nothing of a call that panics. No mutation, which is any call that saves, may skip them.

An *entry* is one trip to the saw, for a part or a whole set. It's owed until the sawyer *marks* it recut, or until its last open report is withdrawn, which *releases* it. A *later report* is any but an entry's first.

**Proved of the saved rows, after every mutation** (src/sound.stet). A new version that changes these rules or the tables also tests the rows that it starts on, and doesn't start if they're wrong (src/audit.stet). Other starts don't, so never let an unproved build, as from `stet run`, save to the shop's real data.
- A part is owed only once, and a front is in one set at most. Unique indexes check both on every write too.
- A part is owed just while an open report is on it or on another front of its set. So a set is owed whole, and a withdrawal releases only what no other open report needs.
- Every report is on one of its entry's parts. Those parts exist and share a kitchen, and the entry has them on one kind of sheet.
- A set is two or more different fronts that exist, in one kitchen and of one kind of sheet with grain.

**Proved of every mutation** (`keeps_closed_cuts` in src/sound.stet): a recut or released entry goes on having the sizes and the sheet that it closed with, even if it was saved before parts could be corrected.

**Proved of every mutation,** and also checked on every write (`State.rules` in src/state.stet):
- Only the sawyer marks an entry recut, and only one that's owed.
- Only its author or the foreman withdraws a report. Nobody reports, withdraws or recuts in another's name, and no report is rewritten or removed.
- No entry is removed or changes its parts, and one that's recut or released never changes at all.
- An entry saves its parts' sizes and sheets as they are when it begins, and when it closes.
- Only the foreman changes kitchens, cabinets, parts and sets. A set doesn't change while a front of it is owed, and a kitchen's materials never do. A cabinet in the log is kept, with its code, its design and its outside size.
- A part's number never comes to mean another part. Only a part's size and sheet ever change, and each change is recorded, with who, when, and from what to what. Nothing is recorded for no change.
- A part is only removed from a cabinet if it's an extra that's in no entry and no set, and it never comes back.
- Adding or renaming a kitchen never makes two share a name, ignoring capitals and spaces at either end. Two that already did may go on doing so.

**Proved of reports, marks and the foreman's changes to parts** (src/reports.stet, src/saw.stet, src/corrections.stet, src/fronts.stet and src/extras.stet). A size, a thickness or a text that's outside its limits is refused before these rules apply. The server also takes the page's word for what someone was shown, and for when their form was opened.
- A report on a real part is saved as it was told, and calls back the part's set and nothing else. It's only refused if the part has been recut since the form was opened, or if it's "Something else" with no note.
- Its author or the foreman can withdraw any open report, and no other is withdrawn with it.
- A mark never closes a later report that the sawyer wasn't shown, and changes nothing if it's refused.
- A part is only marked recut at the size and sheet that the sawyer was shown when marking it. An earlier printout may have had others.
- A sawyer who was shown all the open later reports, and the present sizes and sheets, can mark any entries that are owed, and just those are marked.
- The foreman's correction of a real part is saved as it was entered. It makes nothing owed, and changes no other part. It's only refused if it would change the sheet of a front in a set, or if the part's count of corrections has changed since the form was opened. Counting them is only tested.
- When the foreman changes a cabinet's fronts, every one ends up on the chosen sheet at the size that it had, and with its own thickness if none was given. No other part, set, report or kitchen changes, and the reply says truly whether any front did.
- That change is only refused in three cases, and then nothing changes: one of the fronts has been corrected since the form was opened, one that would change is matched with another cabinet's, or a matched one would move to a sheet with no grain.
- The foreman can remove any extra that's in no entry and no set. If a new one is accepted, it's saved as it was entered, under the next unused number. Neither changes another part.

**Proved of the foreman's sets** (src/grain_sets.stet): one that's accepted is saved with the fronts that were sent, in their order, and making or undoing one changes no other.

**Proved of what the screens are sent** (src/saw.stet, src/booth.stet and src/log.stet):
- The saw's summary has every part that's owed and no other, once each, under its own material and thickness. Each has its present cut size, and says truly whether it's spoiled or only called back.
- A cabinet is listed as waiting just while one of its parts is owed.
- The don't-spray list has every front that's owed and nothing else, and a front that's owed is never on the cleared list. Whatever is cleared is a front that was recut or released, as its row says.
- A front that's cleared has the size and the sheet that it was last recut at, if it ever was. If it was released, it also has those that its entry began with.
- A front under "Check before spraying" isn't owed, does differ in one of those ways, and is given with its present size and sheet. The earlier ones that are given beside those are only tested.
- On the summary and the don't-spray list, each part has its own name, cabinet code and kitchen, and each report has its saved cause and note.
- An entry's own screen, and its card on a cabinet's, have its parts' present sizes and sheet while it's owed, and after that the ones that it closed with.

**Checked on every write, and not proved:** only the foreman sets someone else's name, and a cabinet's code is its own within its kitchen.

**Only tested:**
- That the foreman's setup goes through, that kitchens and cabinets are saved as they were entered, that visitors see nothing, and that only the foreman invites people, gives roles or learns an email address.
- That an extra can be added just when its name is its own and the cabinet has fewer than 20, that a design's own parts never count as extras, and the limits on sizes and names.
- That the page tells the server truly what each form was opened on, and what the sawyer's question listed.
- What a refusal says, including its advice and which entry or front it names, and that following the advice keeps every spoiled front owed.
- That the reason why a report wasn't saved is in sight, and that the warning of a lost one stays.
- The printout's pages, which test/printout.py reads from Chromium's PDF. A browser that doesn't repeat a table's header still prints the sheet in each entry, but not again where one entry runs over a page.
- The list of a part's corrections, and the "Corrected from" line.
- The sizes, sheets and states in a cabinet's key, that it lists every part and can be read at any width (test/parts_key.py), and that its screen lists all of its entries.
- That two kitchens that were saved with one name still work, and can be renamed apart.
- That every front from the last week is either cleared or to be checked, under the last thing that happened to it, and which rows say to scrap the old fronts.
- The designs' cut sizes, the order of each list, the people and times in it, which front is named beside a report, the header's counts, the log and its search.
- The drawings, and all that the page does with a reply.

src/days.tests plays random days against a plain model of the brief. People report, withdraw, mark several entries at once or from a screen that's behind, correct parts, change a cabinet's fronts, add and remove extras, make and undo sets and change roles, while time passes and the server restarts. After each step it compares the saw's, the booth's, the kitchen's and the log's replies with the model. src/entry.tests has people race each other, and the server crash. The races over corrections, fronts and extras are in those files' own tests.

## Finding your way
- src/ is the server. Start with entry.stet and state.stet, and then reports.stet and saw.stet. access.stet says who may do what, and sound.stet how the saved rows agree. src/proofs/ has the lemmas, and proofs/found/ the proofs that took a long search.
- share/ has the materials, causes and cabinet designs, which both sides use.
- site/ is the page, which starts in site/src/app.stet. The drawings are worked out from each cabinet's real parts, in site/src/drawing/.
- test/ has the scripts that run the built server, and test/support/ what they share.

The page uses Stet's look, data table, zoomable frame, dialogs, menus and toasts, with four exceptions. The saw's tickets aren't a data table, since a set has to stay together as one block of several lines. The report form isn't a `dialog.Sheet`, which is modal, since you need to see the drawing and tap another part while it's open. The extras' loose panels are outside the zoomable frame, so that they stay a finger wide and don't shrink the cabinet. The warning that a report may not have been saved isn't a toast, which would cover the form on a phone and go at a reload.

## Putting it online
Stet's pages are experimental.

For a hosting service, run `stet release --verify --target x86_64-linux-gnu` and then `stet deploy docker`, which adds a Dockerfile and out/backup. Ship everything in out/, and give it these settings. `stet doc DEPLOY BACKUPS` has the rest.
- HOST=0.0.0.0 serves other machines, and PORT is 8080 by default. HOSTS lists the names that people call it by, separated by commas, such as notes.example.com or a router's nas.lan or nas.fritz.box. The server refuses any other, apart from an address or a local name such as localhost.
- STET_BEHIND_PROXY=https says that a proxy in front of it handles TLS. With no proxy, as on a local network, set it to `none`. Passwords and cookies then travel unencrypted.
- DATA is the folder that it saves in, which has to be on a disk that lasts. After the first start, set DATA_THERE=1, so that it won't start empty if that disk is missing. Back it up with `out/backup --from FOLDER --to NEW_FOLDER`, and never with cp. Do that before an upgrade too, since a release from before corrections won't start on data that this one has added to.
- ADMIN_EMAIL and ADMIN_PASSWORD add a foreman, and ADMIN_NAME names them. Use an address that's yours, since its mail can reset the password. If no foreman can sign in, a new address adds another. Foremen can demote or disable each other.
- SMTP is the mail relay's HOST:PORT, and SMTP_LOGIN is user:password@HOST if it needs a login. MAIL_FROM is the sender's address, and SITE_URL is where a mail's links lead. Nobody can be invited without these. A shop with no relay can set SMTP=log, and hand out the links that the server prints.
