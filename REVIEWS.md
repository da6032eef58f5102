# Reviews
Bugs 1 to 5 have since been fixed. README.md gives the other findings as limits.

## 2027-01-09, of 30c20bb
I ran the built server, by direct calls and in Chromium, and found three bugs. Each starts from the ticket's cases: Ann has reported three groups in Mill Lane (ML98), box 1, Bo has two datings waiting, and Di has one.

### 1. Ditto marks in pasted cells lose a row, and can show a shelf to readers
**Input.** Ann pastes these cells into "Import finds", with tabs between them. Two notes are a ditto mark.

    Site code  Box  Description  Material  Count  Earliest  Latest  Notes
    ML98       1    Jars         Pottery   5      1         100     abraded
    ML98       1    Bowls        Pottery   7      1         100     "
    ML98       1    Flagons      Pottery   900    1         100     "
    ML98       1    Lids         Pottery   4      1         100

**Right answer.** Four groups and 916 objects, or else a refusal. README.md says that other columns are ignored, that the preview shows every row, and that the whole sheet is saved or none. It asks for quotes only round a cell that has the separator or a line break, and these have neither.

**What it did.** The preview had three New rows, 16 objects and no problem. Flagons was nowhere on it, and Lids was numbered row 4. Confirm said "Saved 3 new groups", so 900 objects never reached the chart. With the marks under Reason, the Flagons row became the reason for the Bowls.

**The same with boxes.** Cy pastes these into "Import boxes".

    Site code  Box  Contents  Shelf
    ML98       2    Coins     Bay 1
    ML98       3    "         Safe 2
    ML98       4    "         Safe 3

The preview had two New rows and no problem. Box 4 wasn't saved, and box 3 got box 4's shelf and the contents "Safe 2 ML98 4". Reader Rae was then sent those contents, with the shelf in them, against rule 11.

### 2. On a slow connection, "Accept all" for Bo turns into "Decline all" for Bo
**Input.** The replies to `batch/ask` are held back, the first by 3 seconds and the second by 4. Cy chooses Bo and presses "Accept all". Nothing has opened yet, so Cy chooses Di and presses "Decline all".

**Right answer.** A question about accepting Bo's, or about declining Di's, which stays the same while it's open. Cy never asked to decline Bo's, and a decision is final (rule 7).

**What it did.** It asked "Accept all of bo's waiting datings?". About two seconds later the open dialog changed to "Decline all of bo's waiting datings?", with no warning, and with Di chosen behind it. A click on the spot where "Accept 2 datings" had been, 0.15 s after the change, declined both of Bo's. Di's still waited.

### 3. The screen of a box with a full import freezes a curator's tab for minutes
**Input.** Case 6, with its 10,000 groups and Bo's 10,000 waiting datings in box 1, as test/large_batch.py has them. Cy opens that box's address, as a reload or a bookmark would.

**Right answer.** A screen that can be used within seconds. One import may have that many rows, every waiting card links to its box, and only this screen can correct or remove a group.

**What it did.** The cards came after 90 seconds. The tab then stopped answering, and still hadn't when I gave up at five and a half minutes. An earlier try was still frozen after about eight, and was using 5 GB.

By the link on a waiting card, it opened in about 45 seconds, and accepting one dating there took 6. By that link, 5,000 groups took 12 seconds and 1,000 took 2. Several of these tries ran at once, on eight cores.

### For the owner to decide
- **The Decided tab can stop working.** It had 90,000 decided datings, whose reasons and notes were each about 300 characters. Its query was refused for memory, and after 15 seconds the tab still said "Loading…". It answered with 80,000. Only removing groups shortens that list. Should it have pages?
- **A batch has a ceiling,** as README.md says. 50,001 datings with the longest note were refused, with none decided, and went through with a short one. The message says "ask for less at once", which a curator can't do. Should it suggest a shorter note?
- **Namesakes' numbers move.** With three Bos, declining all of "bo #1" made "bo #2" into "bo #1", and "bo #3" into "bo #2". Their cards all say just "bo". A curator who was told to accept Bo #2's could accept someone else's. Should each keep their number?
- **A disabled curator can keep a second account,** as README.md says. Ed invited a curator at another address and accepted it, and that account still worked once Ed was disabled. People doesn't show who invited it. Should it?

### What held
- **The chart:** 300 groups with dates at the edges (10,000 BC, 1 BC, AD 1, this year), about half of them redated by a batch, matched exact fractions in every bar. The download added up, under a region named "A&B #1+%".
- **Batches:** strangers and specialists were refused, and so was another author's fingerprint. Of twelve calls at once, one decided. A withdrawal stopped the question and kept the note. With replies lost for 80 seconds and the server then killed, pressing again said that 2 were accepted.
- **Waiting:** odd pages and authors in the address, double clicks on Accept, and a note through narrowing after a refused press. With 10,000 waiting it opened in under a second.
- **Imports:** odd counts and years, inch marks, a repeated heading row and short rows.
- **Saved data:** the chart was the same after a kill. With its log cut short, the server started and said what it had set aside.

## 2027-01-09, a second review, of 2743759
The code is the same as above, so those three bugs still stand. I looked at what that review didn't: getting around, the forms, the tables, accounts, mail and storage. I ran the built server, by direct calls and in Chromium, and found three more bugs. Each starts from the ticket's cases, with boxes 1 and 2 in Mill Lane (ML98).

### 4. The header's "Timeline" link does nothing
**Input.** Sign in, press "Boxes" in the header, and then press "Timeline".

**Right answer.** The chart, which is the app's main screen.

**What it did.** It stayed on Boxes, with no message. The console had an uncaught error, "this link has data that doesn't fit in its address, such as an empty part of its path". The link has no address, so the keyboard can't follow it either. It was the same for a curator, a specialist and a reader, from Boxes, Excavations, Datings, a box and the account screen, and at a phone's width. The "Storehouse" logo does lead to the chart.

### 5. Searching for a box by the name that's shown finds nothing
**Input.** The Boxes screen has a row named "Box 2". Ann types `Box 2` into Search.

**Right answer.** That row. It's what the table calls the box, and this is where a specialist finds the next one to examine.

**What it did.** It said "No results", as if the box weren't listed. So did the same search on Mill Lane's screen. On Boxes, so did `Mill Lane box 1` and `Mill Lane, box 1`, which is how the timeline and Datings name a box. `2` alone found it.

### 6. A slow import wipes the next sheet that has been pasted
**Input.** The reply to `box_import/confirm` is held back by 4 seconds. Cy previews a sheet of boxes and presses "Confirm". While that waits, Cy presses "Choose another sheet", and pastes other cells in place of the first.

**Right answer.** The first sheet is saved and the second stays in the field, or else Cy can't begin another until the first is done.

**What it did.** When the reply came, the field was emptied, and the screen said "Saved 1 changed box". The second sheet was gone, unsaved, with no word about it. Nothing that was saved was harmed.

### For the owner to decide
- **Importing a sheet again after a correction counts objects twice.** Rule 17 only covers "straight away". Cy corrected "Denarii" to "Silver denarii", and Ann imported her three rows again. The Denarii were New, and the chart went from 550 objects to 600. In a long sheet that has real additions, one more New row is easy to miss. Should the preview warn when the box has a group with the same material, count and dates?
- **One region's figures can stand under another's name.** With the reply held back, choosing Essex, which had no finds, showed "When was Essex busiest?" above Kent's 550 objects and chart. The only sign was a thin loading line. Offline, the old figures stayed, with a notice that the page couldn't be brought up to date. Should they be dimmed until the new ones come?
- **Disabling an invitation ends its link for good.** Once it was enabled again, People showed it as "Invited by Cy" like any other, but its link was refused, and no new mail went out. Should People say that it has to be sent again?

### What held
- **Peaks:** 400 generated charts, 14 of them with a tie, matched an exact model in their peaks' ends and order.
- **The timeline:** odd filters and half centuries in the address, the arrow keys on a slow connection, zooming, and the download.
- **Forms:** typing ahead of a slow save, a reload, Escape, two people correcting one group, and a removal or withdrawal whose subject changed while its question was open.
- **Accounts:** two curators demoting each other at once left one. A specialist who was made a reader lost the shelves from their open screen. Repeated invitations, odd addresses and changing a password worked. An invitation reached a mail relay that had been down, after the server was killed.
- **Sheets:** old Mac line ends, quoted cells beside empty ones, 600,000 blank rows and 16,384 columns.
- **Size:** with 100,000 groups in 20,000 boxes, and with 10,000 excavations of one name, the timeline, Boxes and Excavations each opened in about two seconds or less. Eight tabs of one box all followed a change.
- **Saved data:** an import that met a limit on file size was refused whole, and a smaller one was then saved. A second server on the same folder waited, DATA_THERE refused an empty folder, and the first release's data opened.

I couldn't try out/backup or the Dockerfile, since this copy of Stet lacks the tool that writes them.
