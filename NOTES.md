# Notes

No question about the spec is open. README.md explains the words that these rules use.

## Rules that must always hold

| Who | May |
|-|-|
| A visitor | Sign in, and see nothing else. Nobody joins without the foreman's invitation |
| Everyone in the shop | See every kitchen, its parts' corrections, the recut summary, the spray list and the log. Report a spoiled part, and withdraw their own report |
| The sawyer | Also mark parts recut |
| The foreman | Also withdraw anyone's report, change kitchens, cabinets, parts and sets, load the samples, invite people, give roles and see email addresses |

1. Nobody does more than that table allows, or reports, withdraws or recuts in someone else's name.
2. A part is owed only once, and just while an open report is on it or on another front of its set. So a spoiled front calls back its whole set and nothing else, and a withdrawal releases only the parts that no other open report needs.
3. Every report is on one of its entry's parts, and is never rewritten. If it wasn't saved, its author can read why without scrolling, with nothing over the reason.
4. A recut or released entry is kept and never changes again. It always shows the sizes and the sheet that it closed with, even if it was saved before parts could be corrected. Spoiling a replacement starts a new entry, and so does reporting a part that was marked by mistake.
5. A sawyer's mark goes through just when its entries are owed, and the sawyer was shown their open later reports and their parts' present sizes and sheets. It then recuts each entry whole. Otherwise it changes nothing. A later report is any but its entry's first, even if that one was withdrawn.
6. The saw's summary has every part that's owed, under its own material and thickness, and every cabinet that waits for one. On paper, every entry has its material and thickness on the same page, and no page ends with a sheet's heading.
7. A front that's owed is always on the booth's don't-spray list. The booth never clears it, or any front whose size or sheet differs from what it was last recut at.
8. A set's fronts exist, are in no other set, and share a kitchen and a kind of sheet, which has grain. A set isn't made or undone while any of its fronts is owed.
9. Whatever the log mentions is kept, even if its reports were withdrawn. Such a cabinet keeps its code, its design and its outside size. Only an extra is ever removed from a cabinet, and only one that's in no entry and no set.
10. A part's number never comes to mean another part of that cabinet, and only its size and its sheet ever change. Each change is recorded, with who, when, and from what to what. It makes nothing owed, and correcting one part changes no other.
11. When a cabinet's fronts are changed, either all of them end up on the chosen sheet, or the foreman is told why not and nothing changes. No other part changes, and nor does any size, set or report.
12. Following a refusal's advice leaves every spoiled front owed.
13. Adding or renaming a kitchen never makes two kitchens share a name.

## Other rules that you'd notice

### Reports
- If a part is recut while someone is writing a report on it, that report is stopped once, so that a good replacement isn't called back by mistake. If they had left or reloaded the page, the form starts empty, and their note is quoted.
- The form for an owed part says to have its entry marked recut before reporting the new piece.
- If an extra is removed while its form is open, the form gives way to a notice that says so.
- The reason why a report wasn't saved is at the foot of the part's panel. Toasts move to the top of the window while a panel is open.
- If a report has had no answer for about 30 seconds, a warning names its kitchen and its part, and says to send it again. Nothing is queued, and one warning names all such parts. It's in any open panel, or else at the top of every screen, and isn't printed. It stays for that person in that browser, through a reload or a sign-out, until they dismiss it or their report on that part is saved.

### The saw
- An owed part has its present size and sheet on every screen. While they differ from when its entry began, the summary, its printout and the question before a mark add "Corrected from" and the originals.
- The printout repeats a sheet's heading on each page that its list runs over, and each entry there names its sheet too.
- The question before a mark gives each part's size and sheet. It lists the open later reports, by entry and oldest first, and then warns the sawyer to cut a spoiled new piece again. It stays as it was asked, though each report's age goes on counting. A long one scrolls from its top, with the buttons at its end.
- A mark covers just the entries that the sawyer was asked about. Its refusal names an entry that has closed, or else the lowest with a report that the question missed, or else the lowest that has been corrected.

### The booth
- A front that was recut or released is listed for a week, unless it's owed again. It's under "Check before spraying" while its size or sheet differs from what it was recut at, and is otherwise cleared.
- A released front is compared first with when its entry began, and then with its last recut, however long ago that was. So a door that was recut in oak and changed to walnut isn't cleared by reporting it and withdrawing that.
- "Check before spraying" is above the cleared list, and gives both sizes and sheets. Its fronts aren't owed or counted, but the booth doesn't say "Spray away" while it has any.
- On either list, a recut set's row says to scrap the old fronts, even if only one of them is still listed.

### The log
- A search finds the entries that have all its words, even inside longer ones, in their row, their parts or their reports. It leaves out dates.
- The count of causes covers 30 days, leaves out withdrawn reports, and counts a cause once for each part in an entry.
- A renamed kitchen has its new name in old entries too.

### Corrections and extras
- A correction or an extra is 10 to 3,000 whole millimeters each way and 3 to 60 thick, in any of the six materials.
- A form for correcting a part or changing the fronts is refused if that part, or a front that the cabinet still has, was corrected after the form was opened. That holds even if the correction was put back or says the same.
- "Change the fronts" takes every front that the cabinet has when it's saved, even one that's owed or matched, and records one ordinary correction for each that changes. The form starts at the material of the cabinet's first front.
- If a set stops that change, the refusal names the first front that's in the way, and says to undo its set. A second set gets a refusal of its own.
- If that set is owed, the advice is to withdraw its entry's reports, undo the set, change the fronts, rematch any that still belong together, and then report again. It names each front that has an open report in that entry, once, in the set's order.
- A cabinet holds 20 extras. Each has a name of 1 to 40 characters, which no other part of the cabinet has. A removed extra frees its name and its place among the 20.

### Kitchens, cabinets and sets
- Kitchens' names, cabinets' codes and parts' names are compared ignoring capitals and spaces at either end. A delivered kitchen's name is still taken. A kitchen may change its own capitals, even if it was saved with another's name, and two such kitchens can be renamed apart.
- A kitchen holds up to 60 cabinets, which are drawn along one wall in the order they were added. Only an empty kitchen can be removed.
- To change a cabinet's code, design or outside size, it's removed and added again. Its fronts have to be out of their sets first, and its corrections and extras go with it.
- A set's fronts are cut in the order they were tapped, and may cross cabinets. Paint-grade and melamine fronts have no grain to match.
- Matching an owed front is refused, with the first such front that was tapped, its entry, and the advice to withdraw its reports, make the set and report it again.
- A delivered kitchen is listed by name only, except while it's owed a part.
- The samples can only be loaded into a shop with no kitchens.

### Screens
- The sawyer starts at Saw, the finisher at Booth, and everyone else at Kitchens. A sign-in lasts 30 days.
- At every width from 320 pixels up, a cabinet's key lists every part, with its state in view. A name breaks only between words, unless one word is too long to fit. Its rows are cards on a phone, and beside the panel in a window under 1,200 pixels wide.
- Extras are drawn as loose panels of one size, beside the exploded cabinet, or under it on a phone. The elevation has the sprayed ones, over a wall or tall cabinet and under a base.
