# Notes

## Rules that always hold
1. Every group adds exactly its count to the timeline, no more and no less.
2. A group's count is spread evenly over its years, and none of it falls outside them.
3. There is no year zero: 1 BC is followed by AD 1.
4. No dating ends before it begins.
5. A second dating changes the chart only when a curator accepts it, and then always does. A decision changes nothing else about the group, such as its count or its box.
6. Nobody decides on their own second dating. That goes by account, so someone who has two can.
7. A second dating is never reworded, and a decision on it is final. Both stay on record for as long as the group does, and so does the first dating.
8. Only specialists report and date finds, and only in their own name. A curator's correction of a group is in the curator's name.
9. Only a curator changes the list of excavations and boxes.
10. Nothing is left dangling: every box has its excavation, every group its box, and every second dating its group.
11. Readers never learn which shelf a box is on.
12. The listed boxes together make up exactly the vague part of the chosen half centuries, before rounding.
13. Nobody gets in without a curator's invitation. One works only while its sender is an enabled curator, unless it was sent before senders were recorded.
14. No change makes a new clash of site codes, of box labels in an excavation, or of groups in a box.
15. No saved find is lost, merged or recounted because its name has come to clash with another.
16. An import saves exactly what its preview showed, or nothing. A preview saves nothing.
17. Importing the same sheet again straight away changes nothing.
18. An import does nothing that its importer couldn't do through the forms.
19. "Accept all" and "Decline all" decide all of one author's waiting datings, or none.
20. They decide only the datings that the curator was asked about, for the author and in the way that one press chose.
21. In a sheet that tabs separate, no row is swallowed by another without the importer being told. The one exception is a quoted cell that has only a line break, between short rows that were written by hand, which README.md gives as a limit.
22. Every group in a box is on exactly one of its pages.

## Other rules that you'd notice

### Who may do what
A visitor sees only the sign-in form.

| | Reader | Specialist | Curator |
|-|-|-|-|
| See the chart, the excavations, the boxes, the finds and every dating | yes | yes | yes |
| See which shelf a box is on | | yes | yes |
| Report a group of finds, and offer a second dating | | yes | |
| Preview and import a sheet of finds | | yes | |
| Correct or remove a group | | their own, until it has a second dating | any, but never its dates |
| Withdraw a second dating that's waiting | their own | their own | their own |
| Accept or decline a second dating | | | yes, unless it's their own |
| Accept or decline all of one author's waiting datings | | | yes, unless they're their own |
| List, edit and remove excavations and boxes | | | yes |
| Preview and import a sheet of boxes | | | yes |
| Invite people, give roles, and see email addresses | | | yes |

- A reporter who becomes a curator may decide on a rival to their own first dating.
- An invitation's sender, whom People shows, is the last curator to have sent it or changed its role. Changing its role keeps its link, and sends no mail.
- Until an invitation is accepted, any curator can withdraw it. Disabling its sender, or giving them another role, withdraws it in the same step, and restoring them doesn't restore it. Its link then stops working, and the address can be invited again.

### Dates and the chart
- A year is typed as "50 BC", "50 BCE", "-50" or "−50", or as "AD 120", "120 CE" or "120". The letters may have full stops, and a space may be a no-break one. A comma must set off the last three digits, as in "2,500 BC". A year can't be before 10,000 BC, or later than this one.
- A range includes both of its years, so 25 BC to AD 25 is 50 years. Half centuries run 100–51 BC, 50–1 BC, AD 1–50, AD 51–100 and so on.
- A dating is tight when its latest year is no more than the limit after its earliest, counting no year zero. The limit is 100 years unless the chart's reader chooses another, so AD 100–200 and 50 BC–AD 51 are tight.
- Figures on screen are rounded to a tenth, so they may not add up to the total. The downloaded sheet's do.
- A peak's button chooses all of its half centuries, and a bar chooses itself alone. The address keeps what was picked, and those half centuries stay chosen as far as the chart still has them. If it has none of them, or nothing was picked, the first peak is chosen. That's the busiest, or the earliest of those that tie.
- A box's vagueness is its number of vague objects in the chosen half centuries together, and its "Largest cause" is the vaguely dated group that puts the most there. "Dating waiting" is shown only if a group that blurs one of them has one.

### Names
- Wherever regions, excavation names, site codes, labels or descriptions are compared, capitals and outer spaces don't count, and any run of white space is one space. Zero-width spaces, word joiners, byte order marks and soft hyphens count as nothing. A new text that has nothing but those is refused as blank, though a saved one may stay.
- Each text is saved as it was typed, and lists and filters spell a region as its first excavation does.
- Two excavations clash if they share a site code, two boxes of an excavation if they share a label, and two groups in a box if they share a material and a description. Saved rows that clash can be edited, dated and removed, but one that's renamed out of a clash can't go back.
- Excavations may share a name. While they do, each has its code wherever it's named without one, as in "Mill Lane (ML98), box 1". That goes by the whole archive, whatever the filters.
- A table's search finds the rows that have every word of it, in any columns. A box is found by "Box 2", and on Boxes also by the name that the timeline and Datings give it, with or without the comma. A decided dating is found by its outcome as it's shown. A decision's time of day and the badges on People aren't searched.

### Changing and removing
- An excavation can't be removed while it has boxes, nor a box while it has finds.
- Removing a group is stopped once if its finds or any of its datings have changed since the screen showed them.
- A second dating needs a reason, and dates that differ from those in the chart. A specialist can have one waiting for each group.
- Once a group has a second dating, even a declined one, its reporter changes its dates as anyone else would, by offering another.
- Accepting one second dating leaves any others for that group waiting. The next press on each of those is stopped once, since the dates that it would replace have changed.
- Escape closes a dialog as Cancel does, and drops what was typed in it.

### Pages
- A box shows its groups, and Waiting its datings, 50 at a time and oldest first. The address keeps the page, and Waiting's author. A page past the end shows the last, and one that's below 1 or isn't a number shows the first. With 50 or fewer, there are no pages to turn.
- A group's page has all of its datings. Reporting a group opens that page. So does a dating's link to its box, which opens the first if the group has gone. The address then keeps that page, and doesn't follow the group.
- On Waiting, a note that's being written is still there after a look at another page or author. If a group leaves a box's page while something is being typed for it, that text is quoted in a notice.
- The date strips in a box share one scale, on all of its pages, and each shows the years at its ends. So do those of a waiting dating.

### Deciding one author's datings together
- Waiting's choice of authors lists everyone who has a dating waiting, with how many, even if they've been disabled or given another role. Those listed who share a name are numbered, as "Bo #1" and "Bo #2".
- The question names the author and the numbers of datings and objects. If several presses are made before it opens, it's about the last, and it keeps that author and choice while it's open.
- It's stopped only if the author's waiting datings, or their groups' finds or charted dates, are no longer as they were when it was shown. The note then stays, and the curator gets fresh figures, unless none is left.
- Each dating goes on record with the curator, the time and the note, which is optional and has up to 1,000 characters. Waiting then shows everyone's again.

### Importing a sheet
- The headings are in the first row that isn't blank. Headings and materials are compared as names are, and a material goes by the form's word for it.
- A required heading that's missing, a known one that's repeated, or quoting that can't be read refuses the whole sheet.
- Outer spaces are ignored. So is a row that's blank, or blank but for ignored columns, though it keeps its number.
- Every value has its form's rules and messages, and a count may have a comma, as a year may. A line break is read as a space, except in a reason.
- An unknown site code lists a new excavation, whose first row must give Excavation and Region. Elsewhere those may be blank, and otherwise must agree with the excavation's.
- A box that's already listed takes the row's contents and shelf, even if only their capitals differ. A blank cell leaves what's saved, and the label keeps its spelling.
- A row of finds needs its box to be listed. If the box has that group, a different count is a problem. Otherwise the row is already here if any dating on the group's record has its dates, and its reason is then ignored, however long. Otherwise it offers a second dating, or is a problem if the form would refuse that.
- A row is a problem if it has filled cells past the last heading, or if an earlier one names the same box (for boxes) or group (for finds). So is one that matches several saved rows that clash, such as two excavations that share its site code, even if only one has its box.
- The preview lists the rows that have problems first, with every problem. While there's any, nothing can be saved.
- If any row's preview would differ by the time that it's confirmed, nothing is saved, and the fresh preview is shown. Other changes to the archive don't stop it.
