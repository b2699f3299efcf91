# Reviews

## 2027-01-09, at e3a1be4

### Bugs, worst first

**1. Following the advice in a refused "Change the fronts" recuts a good front, and clears the spoiled one to spray.**
- Input: with the sample kitchens, a bench hand reports Harbor Loft's B1 top drawer front. The foreman changes Harbor Loft's B3 to cherry, and is told: "B3 false front is grain-matched with a front of another cabinet, so nothing was saved. Withdraw the reports in entry 1 and undo the set first, and then report it again." The foreman withdraws the report, undoes the set, changes the fronts, and reports B3's false front, which is the only front that the message names.
- Right answer: someone who follows the advice ends with B1's top drawer front on the saw's list and the don't-spray list, since it's still ruined. Changing the fronts isn't meant to change what's owed (rule 23), and the finisher must never be told to spray a spoiled front.
- What it did: the saw has just B3's false front, which nobody spoiled. B1 is no longer waiting, and the booth has "B1 top drawer front and B2 top drawer front" as "Spray after all".
- It also happens within one cabinet. Report Alder Street's B2 middle and bottom drawer fronts, and change B2 to paint-grade MDF. The message names the top drawer front, and says to "report it again". Afterward only that one is owed, and both spoiled fronts are "Spray after all".

**2. On a tablet or a large phone held sideways, a cabinet's key breaks its part names in mid-word, and cuts off their state.**
- Input: report Alder Street's B2 middle drawer front, and open B2 in Chromium, in a window 1,024 or 932 pixels wide.
- Right answer: each row can be read, with its name in whole words and its state in view, as it is at 890 and 1,133 pixels. The key is one of the ways to pick a part, and these are ordinary screens for a bench.
- What it did: at 1,024, "Middle drawer front" is five lines, "Middl / e / draw / er / front". At 932 it's "Mid / dle / dra / wer / fro / nt", and the State column is cut to "Sta", "Ca" and "Sp". It starts at 896 pixels, and is gone by 1,080.

### For the owner to decide
Each of these was seen, could hurt someone, and is as README.md or NOTES.md describes.
- **A withdrawn report hides "Scrap the old fronts".** Recut Alder Street's B2 set, report one of its new fronts by mistake, and withdraw that. The booth's row for all three changes to "Spray after all", and the warning is gone. The two old fronts that look fine may still be at the booth.
- **The booth clears a front in the wrong wood.** Recut Alder Street's W3 left door in oak, and change W3's fronts to walnut. The door is still "New from the saw" under "Cleared to spray", with no sheet and no word of the change.
- **A change that's put back leaves no sign at the saw.** Report W3's left door, and change W3 to walnut, so that the summary says walnut. Change it back to oak. The question before the mark now says oak with no "Corrected from", so a sawyer who cut from the earlier printout has to notice unaided.
- **A matched cabinet can't be painted in one step,** though the ticket says "matched or not" and gives painting as a reason. Four of Alder Street's nine cabinets are refused MDF, and six of Harbor Loft's seven have a front that's matched with another cabinet's. This is the open question in NOTES.md, and bug 1 comes from the way round it.
- **The advice for correcting an owed, matched front's sheet leads nowhere.** The correction says "Undo the set first", and the undo says "Change its set after that", meaning after it has been recut on the wrong sheet.
- **Two kitchens can look the same.** "Alder  Street", with two spaces, is accepted beside "Alder Street", and is drawn just like it.
- **README.md's two limits are real.** A ruined replacement that's reported before its mark is cleared to spray if the sawyer passes the warning. A set of both T1 doors, W1's and W2's, which is 3,464 mm along the grain, is sent to the saw as "cut in this order from one sheet".

### Tried, with nothing wrong
- **The built server:** a stranger, a disabled finisher, a demoted foreman, withdrawing another's report, inviting a taken address, a repeated request, twelve reports on one set at once, numbers out of range, and odd notes. It was killed and restarted with ADMIN_EMAIL set to four kinds of address. With 20,000 entries, each query that was timed took under 0.1 s.
- **The page:** canceling and reloading forms, 20 odd ways to type a number, a report that's overtaken by two recuts, a lost reply, slow and offline marks, a booth that's left open for a day or through an outage, bad addresses and searches, the print layout, and widths from 320 to 1,280 pixels.
- **The drawings:** every design at every size in steps of 10 mm, which is a million cabinets. Each layout finished, and each leader points at its own part.

## 2027-01-09, a second look, at eedcb88

The code is as it was above, so those two bugs still stand, and these are numbered after them. Each was seen on the built server in Chromium, with touch emulated for a phone.

### Bugs, worst first

**3. On a phone that's offline, a report is lost while the screen says "It will keep trying".**
- Input: with the sample kitchens, a bench hand opens Alder Street's W3 left door at 390 × 844 pixels, and picks "Chipped edge". The phone goes offline. They press "Report it spoiled", wait 35 seconds, read the screen and close the form. Then the phone comes back online.
- Right answer: they can see that the report wasn't saved and has to be sent again. Otherwise a spoiled door never reaches the saw, and the booth isn't told to hold it.
- What it did: the only message in sight was "This page couldn't be brought up to date. It will keep trying." It lay right over the form's own "The server can't be reached. Please try again." Once the form was closed and the phone was back, there was no message at all, and the door wasn't owed.
- The form's message is also covered at 390 × 664, 360 × 740 and 768 × 1,024. It does show if the form is still open when the phone reconnects.

**4. The printed summary puts a sheet's heading on one page, and its parts on the next.**
- Input: in Alder Street, report part 1 of B2, B1, B4, T1 and W3. Then report Harbor Loft's B1 top drawer front, and Alder Street's B3 left side. Print the saw's summary to a PDF, on A4 or Letter.
- Right answer: every part is under its own material and thickness (rule 12), on paper too, since the sawyer cuts from that.
- What it did: page 1 ends with "Walnut veneer, 19 mm" over an empty space. Page 2 begins with the three walnut fronts, with no material or thickness. The only sheet that it names is "Birch plywood, 18 mm", just below them. In a summary of 27 parts, this happened at both of the first two page breaks.

**5. On a phone, the reason why a note is refused is hidden behind the button.**
- Input: open Alder Street's B2 middle drawer front at 390 × 664 or 360 × 640. Pick "Something else", leave the note blank, and press "Report it spoiled".
- Right answer: "Say what happened." is in sight, as it is on a tablet or a desktop.
- What it did: the note got a red border and the focus, but the words were behind "Report it spoiled", and stayed there at a second press. It's the same at 390 × 844 if the part is already owed. With a note of 350 characters at 390 × 664, "Keep the note to 300 characters." is below the screen's edge, and the report is refused with no reason in sight.

**6. On the elevation, narrow cabinets' codes are drawn over each other.**
- Input: add two wall cabinets side by side, 300 mm wide, with the codes W10 and W11. Report each one's door, and open the kitchen.
- Right answer: "W10 · 1" and "W11 · 1" can both be read. The width and the codes are allowed, and people pick a cabinet by its code.
- What it did: W10's count is drawn under the W of W11. Longer codes collide with nothing owed, so that "DB12-L" beside "DB12-R" loses its L.

### For the owner to decide
- **A report that's overtaken by a recut is stopped without saying so.** Begin a report with a note on Alder Street's owed B2 set, and have the sawyer mark it. The press gets "That wasn't saved, because this has changed since you opened it. Please check it and try again." At 390 × 664 and 360 × 740, the line that says "Recut by Sam" has scrolled out of sight by then. Trying again calls back all three new fronts. NOTES.md only promises that the report is stopped once.
- **The log can't be searched by wood, size or sawyer.** With a walnut set in the log, "walnut" and its length, "746", find nothing, and nor does the name of a sawyer who has marked entries. NOTES.md says that a search covers an entry's parts, which could be read as including their sheet.

### Tried, with nothing wrong
- **Upgrades and data:** starting on data that the builds of 01e7093 and fc2e898 had saved, with their pages still open, and then changing the fronts of old entries. Going back to those builds, a second server on the same folder, and a journal that's cut short, altered, empty or missing were all refused at the start.
- **Accounts:** two foremen demoting each other at once, 30 times. A session that ends under the booth or the sawyer's question, and another person signing in over a half-written report.
- **Time:** a booth that's open as a cleared front's week ends, or as its sign-in's 30 days do. Dates and numbers in a German browser in another time zone.
- **Touch and speed:** no balloon of a sample cabinet is covered at five screen sizes, and on a phone each tap on three cabinets' balloons and another's panels chose the right part. A double tap on "Mark recut" doesn't answer the question. With 28 kitchens and a processor slowed four times, the kitchens, the booth and the saw each opened in under 2 seconds.
- **The rest of the page:** typing a search on a slow network, two renames at once, and a cabinet or an extra that's removed while it's in use. A PDF that's printed from dark mode is dark on white.

Not tried: a real phone or printer, any browser but Chromium, a real mail relay, and restoring a backup.
