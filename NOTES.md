# Notes

## Open questions
The brief leaves these open. Each says what the app does today.

- **What if a replacement is spoiled before the sawyer has marked it recut?** The app can't tell it from the old piece. The report joins the old entry and is closed with it, even if it came while the sawyer was being asked, and the booth then clears a ruined front. So the sawyer has to mark parts before handing them out. The form could ask "Is this the replacement?", or a report that has just joined could stop "Mark recut" once.
- **May the foreman correct a cabinet that's in the log?** No, even if its only report was withdrawn. So a mistyped size goes to the saw every time, unless the cabinet is added again under another code. A correction could apply to new entries only.
- **May the foreman match a front that's already owed?** No. If a set was forgotten, withdraw the reports, make the set and report again, or the front is recut alone and won't match. Making the set could call back the rest instead.
- **May two kitchens have the same name?** Yes, and the saw and the booth then name their cabinets alike. A name that's in use could be refused.
- **Does a set have to fit on one sheet?** That isn't checked, since the app doesn't know the sheets' sizes.
- **May the sawyer recut part of a grain-matched set?** No. The set comes from one sheet, so it's marked recut all at once.
- **May the foreman mark parts recut when the sawyer is away?** No, since the brief says "only the sawyer". The foreman can make someone else a sawyer, and a shop may have several.
- **Can a wrong "recut" be undone?** No. The sawyer is asked first, and after a slip anyone can report the part again. Until they do, the booth calls its fronts new from the saw, and the log keeps the false recut for good.
- **Inches or millimeters?** Millimeters.

## Rules that must always hold

| Who | May |
|-|-|
| A visitor | Sign in, and see nothing else. Nobody joins without the foreman's invitation |
| Everyone in the shop | See every kitchen, the recut summary, the spray list and the log. Report a spoiled part, and withdraw their own report |
| A bench hand or a finisher | Nothing more |
| The sawyer | Also mark parts recut |
| The foreman | Also withdraw anyone's report, set up kitchens, load the samples, invite people, give roles and see email addresses |

1. A part is owed only once, however many people report it or its neighbors.
2. Spoiling one front of a grain-matched set calls back the whole set, and nothing else.
3. Withdrawing a report releases only the parts that no other open report needs.
4. Only its author or the foreman may withdraw a report.
5. Only the sawyer marks parts recut, and only parts that are owed.
6. Spoiling a replacement starts a new entry. The old one is kept, and never changes again.
7. Nobody reports, withdraws or recuts in someone else's name, and nobody rewrites a report.
8. Only the foreman changes kitchens, cabinets and sets.
9. A front is in one set at most, and a set isn't made or undone while any of its fronts is owed.
10. A cabinet that the log mentions is never changed or removed.
11. A set's fronts exist, and share a kitchen and a kind of sheet. Every report is on one of its entry's parts.
12. The saw's summary has every part that's owed, under its own material and thickness, and every cabinet that waits for one.
13. A front that's owed is always on the finisher's don't-spray list, and never on the cleared one.

## Other rules that you'd notice
- An entry is one trip to the saw, for one part or one whole set. Later reports on those parts join it while it's owed.
- When an entry's last open report is withdrawn, it's closed as released. A later report starts a new entry.
- A report can't be withdrawn once its parts have been recut.
- If a part is recut while someone is writing a report on it, that report is stopped once, so that a good replacement isn't called back by mistake. If they had left or reloaded the page, the form starts empty, and their note is quoted.
- A report whose cause is "Something else" needs a note.
- A cut size gives the length along the grain first.
- Only doors and drawer fronts are sprayed, so only those are on the finisher's list.
- A front stays on the finisher's "cleared to spray" list for a week after it's recut or released, unless it's owed again.
- "Mark all recut" marks just the entries that the sawyer was asked about. If one of them has been withdrawn or recut meanwhile, it marks none, and says so.
- A search of the log finds the entries that have all its words, even inside longer ones, in their row, their parts or their reports. It leaves out dates.
- The log's count of causes covers 30 days, leaves out withdrawn reports, and counts a cause once for each part in an entry.
- The sawyer starts at Saw, the finisher at Booth, and everyone else at Kitchens.
- A set is two or more fronts of one kitchen and one kind of sheet, in the order they were tapped. It may cross cabinets. Paint-grade fronts have no grain to match.
- A kitchen holds up to 60 cabinets, each with its own code. They're drawn along one wall, in the order they were added.
- A cabinet isn't edited, but removed and added again. Its fronts have to be out of their sets first. A kitchen's materials don't change, and only an empty kitchen can be removed.
- A renamed kitchen has its new name in old entries too.
- A delivered kitchen is listed by name only, except while it's owed a part.
- The samples can only be loaded into a shop with no kitchens.
- A sign-in lasts 30 days.
