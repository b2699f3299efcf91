# Notes

## Open questions
- **Should a withdrawn report clear a front that has changed since an earlier recut?** Recut a door in oak, change it to walnut, report it, and withdraw that. Its entry began in walnut, so comparing with that alone would say "Spray after all" of the oak door, which rule 26 forbids. So today a released front is compared with its last recut too, however long ago that was, and this door is under "Check before spraying".

## Rules that must always hold

| Who | May |
|-|-|
| A visitor | Sign in, and see nothing else. Nobody joins without the foreman's invitation |
| Everyone in the shop | See every kitchen, its parts' corrections, the recut summary, the spray list and the log. Report a spoiled part, and withdraw their own report |
| A bench hand or a finisher | Nothing more |
| The sawyer | Also mark parts recut |
| The foreman | Also withdraw anyone's report, set up kitchens, correct parts, change a cabinet's fronts, add and remove extras, load the samples, invite people, give roles and see email addresses |

1. A part is owed only once, however many people report it or its neighbors.
2. Spoiling one front of a grain-matched set calls back the whole set, and nothing else.
3. Withdrawing a report releases only the parts that no other open report needs.
4. Only its author or the foreman may withdraw a report.
5. Only a sawyer marks parts recut, and only parts that are owed. A set is recut all at once.
6. Spoiling a replacement starts a new entry. The old one is kept, and never changes again.
7. Nobody reports, withdraws or recuts in someone else's name, and nobody rewrites a report.
8. Only the foreman changes kitchens, cabinets, parts and sets.
9. A front is in one set at most, and a set isn't made or undone while any of its fronts is owed.
10. A cabinet that the log mentions is never removed, even if its reports were withdrawn, and its code, design and outside size never change.
11. A set's fronts exist, and share a kitchen and a kind of sheet, which has grain. Every report is on one of its entry's parts.
12. The saw's summary has every part that's owed, under its own material and thickness, and every cabinet that waits for one.
13. A front that's owed is always on the finisher's don't-spray list, and never on the cleared one.
14. A recut isn't undone. After a slip, the part is reported again.
15. Marking parts recut never closes a later report that the sawyer wasn't shown, and a mark that's refused changes nothing. A later report is any but its entry's first, even if that one was withdrawn.
16. A sawyer who was shown every open report on some owed entries, and their parts' present sizes and sheets, can always mark them.
17. Adding or renaming a kitchen never makes two kitchens share a name.
18. A part is never marked recut at a size or sheet other than the sawyer was shown.
19. A recut or released entry always shows the sizes and sheet that it closed with, even if it was saved before parts could be corrected.
20. A part's number never comes to mean another part of that cabinet. Its name, its drawn shape and whether it's sprayed never change.
21. Every change to a part's size or sheet is recorded, with who, when, and from what to what. It makes nothing owed, and correcting one part changes no other.
22. Only an extra is ever removed from a cabinet, and only one that's in no entry and no set.
23. When a cabinet's fronts are changed, either all of them end up on the chosen sheet, or the foreman is told why not and nothing changes. No other part changes, and nor does any size, set or report.
24. Following a refusal's advice leaves every spoiled front owed.
25. On paper, every entry has its material and thickness on the same page, and no page ends with a sheet's heading.
26. The booth never clears a front whose size or sheet differs from what it was last recut at.
27. Someone whose report wasn't saved can see that. The reason is readable without scrolling, with nothing over it.

## Other rules that you'd notice
- An entry is one trip to the saw, for one part or one whole set. Later reports on those parts join it while it's owed.
- When an entry's last open report is withdrawn, it's closed as released. A later report starts a new entry.
- A report can't be withdrawn once its parts have been recut.
- If a part is recut while someone is writing a report on it, that report is stopped once, so that a good replacement isn't called back by mistake. If they had left or reloaded the page, the form starts empty, and their note is quoted.
- A report whose cause is "Something else" needs a note.
- The reason why a report wasn't saved is at the foot of the part's panel. Toasts move to the top of the window while a panel is open.
- If a report has had no answer for about 30 seconds, a warning names its kitchen and its part, and says that it may not have been reported and to send it again. Nothing is queued. The warning is in any open panel, or else at the top of every screen. It stays for that person in that browser, even through a reload, until they dismiss it or their report on that part is saved. One warning names all such parts.
- Sizes are in millimeters, and a cut size gives the length along the grain first.
- A front is a door, a drawer front or a sprayed extra. Only fronts are on the finisher's lists, and only they can be matched.
- A correction or an extra is 10 to 3,000 whole millimeters each way and 3 to 60 thick, in any of the six materials.
- Corrected by itself, a front in a set may be resized, but keeps its material and thickness.
- "Change the fronts" puts every front that the cabinet has when it's saved on one material, whether it's owed or matched or not. A blank thickness leaves each its own. Each front that changes gets one ordinary correction. The form starts at the material of the cabinet's first front.
- That change is refused if one of those fronts has been corrected since the form was opened. A correction of any other part, or of an extra that's since been removed, doesn't stop it.
- It's also refused if a front that would change is matched with one in another cabinet, or is matched and would have no grain. It never undoes a set. The refusal names the first such front, and says to undo its set.
- If that set is owed, the advice is to withdraw its entry's reports, undo the set, change the fronts, rematch any that still belong together, and then report again. As the fronts to report, it names each that has an open report in that entry, once, in the set's order. A second set that's in the way gets a refusal of its own.
- Saving no change records nothing. A form that was opened before another correction of its part is refused until it's opened again, even if that one was undone or says the same.
- An owed part has its present size and sheet on every screen. While they differ from when its entry began, the saw's summary, its printout and the question add "Corrected from" and the originals.
- The printout repeats a sheet's heading on each page that its list runs over, and each entry there names its sheet too.
- A cabinet holds 20 extras. A name has 1 to 40 characters, and is its own among the cabinet's parts, compared as codes are. A removed extra frees its name and its place among the 20, but not its number.
- At every width from 320 pixels up, a cabinet's key lists every part, with its state in view. A name breaks only between words, unless one word is too long to fit. Its rows are cards on a phone, and beside the panel in a window under 1,200 pixels wide.
- Extras are drawn as loose panels of one size, beside the exploded cabinet, or under it on a phone. The elevation has the sprayed ones, over a wall or tall cabinet and under a base.
- If an extra is removed while its form is open, the form gives way to a notice that says so.
- A front stays on the finisher's "cleared to spray" list for a week after it's recut or released, unless it's owed again. A recut set's row says to scrap the old fronts, even if only one of them is still listed.
- A front that would be cleared is under "Check before spraying" instead, above that list and for the same week, while its size or sheet differs from what it was recut at. If it was released, it's compared with when its entry began, and then with its last recut. Its row gives both sizes and sheets, and keeps a recut set's line about scrapping. It isn't owed or counted, and the booth doesn't say "Spray away" meanwhile.
- The form for an owed part says to have its entry marked recut before reporting the new piece.
- The question before a mark gives each part's size and sheet. It lists the open later reports, by entry and oldest first, and then warns the sawyer to cut a spoiled new piece again. The list stays as it was asked, though each report's age goes on counting. A long one scrolls from its top, with the buttons at its end.
- A mark covers just the entries that the sawyer was asked about. If one of them has been released or recut meanwhile, it marks none, and says so. Otherwise, if any has an open report that the question missed, it marks none, and names the lowest such entry. Failing that, it does the same if any part's size or sheet differs from the question's. A withdrawal that leaves the entry owed stops nothing, and nor does a correction that was put back.
- A search of the log finds the entries that have all its words, even inside longer ones, in their row, their parts or their reports. It leaves out dates.
- The log's count of causes covers 30 days, leaves out withdrawn reports, and counts a cause once for each part in an entry.
- The sawyer starts at Saw, the finisher at Booth, and everyone else at Kitchens.
- A set is two or more fronts of one kitchen and one kind of sheet, in the order they were tapped. It may cross cabinets. Paint-grade and melamine fronts have no grain to match.
- Nothing checks that a set fits one sheet.
- Matching an owed front is refused, with the first such front that was tapped, its entry, and the advice to withdraw its reports, make the set and report it again. Undoing an owed set has to wait.
- Kitchens' names, delivered or not, are compared as cabinets' codes are, ignoring capitals and spaces at either end. A kitchen may change its own capitals. Two that were saved with one name still work, may change their capitals too, and can be renamed apart.
- A kitchen holds up to 60 cabinets, each with its own code. They're drawn along one wall, in the order they were added.
- To change a cabinet's code, design or outside size, it's removed and added again. Its fronts have to be out of their sets first, and its corrections and extras go with it. A kitchen's materials don't change, and only an empty kitchen can be removed.
- A renamed kitchen has its new name in old entries too.
- A delivered kitchen is listed by name only, except while it's owed a part.
- The samples can only be loaded into a shop with no kitchens.
- A sign-in lasts 30 days.
