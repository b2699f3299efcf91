# Reviews

## 2027-01-09, at e3a1be4

### Bugs, worst first

**1. Following the advice in a refused "Change the fronts" recuts a good front, and clears the spoiled one to spray.**
- Input: with the sample kitchens, a bench hand reports Harbor Loft's B1 top drawer front. The foreman changes Harbor Loft's B3 to cherry, and is told: "B3 false front is grain-matched with a front of another cabinet, so nothing was saved. Withdraw the reports in entry 1 and undo the set first, and then report it again." The foreman withdraws the report, undoes the set, changes the fronts, and reports B3's false front, which is the only front that the message names.
- Right answer: someone who follows the advice ends with B1's top drawer front on the saw's list and the don't-spray list, since it's still ruined. Changing the fronts isn't meant to change what's owed (rule 23), and the finisher must never be told to spray a spoiled front.
- What it did: the saw has just B3's false front, which nobody spoiled. B1 is no longer waiting, and the booth has "B1 top drawer front and B2 top drawer front" as "Spray after all".
- It also happens within one cabinet. Report Alder Street's B2 middle and bottom drawer fronts, and change B2 to paint-grade MDF. The message names the top drawer front, and says to "report it again". Afterward only that one is owed, and both spoiled fronts are "Spray after all".

**2. On a tablet or a large phone held sideways, a cabinet's key breaks its part names in mid-word, and cuts off their state.**
- Input: report Alder Street's B2 middle drawer front, and open B2 in Chromium, in a window 1,024 or 932 pixels wide.
- Right answer: each row can be read, with its name in whole words and its state in view, as it is at 890 and 1,133 pixels. The key is one of the ways to pick a part, and these are ordinary screens for a bench.
- What it did: at 1,024, "Middle drawer front" is five lines, "Middl / e / draw / er / front". At 932 it's "Mid / dle / dra / wer / fro / nt", and the State column is cut to "Sta", "Ca" and "Sp". It starts at 896 pixels, and is gone by 1,080.

### For the owner to decide
Each of these was seen, could hurt someone, and is as README.md or NOTES.md describes.
- **A withdrawn report hides "Scrap the old fronts".** Recut Alder Street's B2 set, report one of its new fronts by mistake, and withdraw that. The booth's row for all three changes to "Spray after all", and the warning is gone. The two old fronts that look fine may still be at the booth.
- **The booth clears a front in the wrong wood.** Recut Alder Street's W3 left door in oak, and change W3's fronts to walnut. The door is still "New from the saw" under "Cleared to spray", with no sheet and no word of the change.
- **A change that's put back leaves no sign at the saw.** Report W3's left door, and change W3 to walnut, so that the summary says walnut. Change it back to oak. The question before the mark now says oak with no "Corrected from", so a sawyer who cut from the earlier printout has to notice unaided.
- **A matched cabinet can't be painted in one step,** though the ticket says "matched or not" and gives painting as a reason. Four of Alder Street's nine cabinets are refused MDF, and six of Harbor Loft's seven have a front that's matched with another cabinet's. This is the open question in NOTES.md, and bug 1 comes from the way round it.
- **The advice for correcting an owed, matched front's sheet leads nowhere.** The correction says "Undo the set first", and the undo says "Change its set after that", meaning after it has been recut on the wrong sheet.
- **Two kitchens can look the same.** "Alder  Street", with two spaces, is accepted beside "Alder Street", and is drawn just like it.
- **README.md's two limits are real.** A ruined replacement that's reported before its mark is cleared to spray if the sawyer passes the warning. A set of both T1 doors, W1's and W2's, which is 3,464 mm along the grain, is sent to the saw as "cut in this order from one sheet".

### Tried, with nothing wrong
- **The built server:** a stranger, a disabled finisher, a demoted foreman, withdrawing another's report, inviting a taken address, a repeated request, twelve reports on one set at once, numbers out of range, and odd notes. It was killed and restarted with ADMIN_EMAIL set to four kinds of address. With 20,000 entries, each query that was timed took under 0.1 s.
- **The page:** canceling and reloading forms, 20 odd ways to type a number, a report that's overtaken by two recuts, a lost reply, slow and offline marks, a booth that's left open for a day or through an outage, bad addresses and searches, the print layout, and widths from 320 to 1,280 pixels.
- **The drawings:** every design at every size in steps of 10 mm, which is a million cabinets. Each layout finished, and each leader points at its own part.
