# Reviews

## 2027-01-09, of 781d563

Two bugs were found, and neither is in the allocation. Each case starts from the opening Biology example unless it says otherwise, and was seen in the built page in Chromium.

### Bugs

**1. Finishing one cell in the bank erases what another tab saved in that row, without a word.**

- *Input.* Open the page in two tabs, each on **Question bank**. In the first, type `12x` in Heart and lungs' Easy, and leave the slip there, with or without pressing Enter. In the second, rename that topic Circulation, and give it a weight of 45 and 99 medium. Go back to the first, where the row now shows those three changes. Delete the `x` and press Enter.
- *Right answer.* Circulation, 45%, 12, 99, 6, since only Easy was edited. Or else the edit is refused with a reason, as README.md says of a change to an exam that another tab has saved.
- *What it did.* The row becomes Heart and lungs, 40%, 12, 14, 6, in both tabs and after a reload. Neither tab says anything, and the second has nothing to undo. Only Undo in the first tab, before it's reloaded, brings the work back.
- *It also reaches another exam.* Leave `12x` in Nerves and hormones' Easy, and in the second tab choose **New**, then **Example: driving theory**. Finish the cell in the first. The driving test's Warning signs, 40%, 6, 4, 1 becomes Nerves and hormones, 35%, 12, 12, 7.
- A cell that holds a valid number is saved as the tab is left, and does no harm.

**2. Under 1060 pixels, deleting a branch can take all the counts away with no explanation in view.**

- *Input.* In a window of 1024 by 720, make 6 versions. Scroll down to Evolution, select it, and choose **More**, then **Delete**.
- *Right answer.* "The bank is 4 questions short" can be read without scrolling back. README.md says so of a shortage that's made low in the outline, and it's what the ticket on asking every topic complained of.
- *What it did.* The counts vanish, and the only message in the window is "Deleted Evolution." The explanation ends 284 pixels above the window.
- The bank has the same gap at that size. Turn on **Ask every topic**, and paste three zeros over Safety's counts. The clash is above the window.

### For the owner to decide

- **The preview of combining doesn't say what would go off share.** Make 1 version of 40, with four reported subjects: Algebra 70%, Logic 7.5% and Sets 7.5%, each with 40 of each difficulty, and Geometry 15%, with 1 of each. Preview combining Logic, which suggests Geometry. It says "Enough", and that Logic goes from 4 to 6. Only after **Combine** is Logic flagged as off share, at twice its ideal.
- **The preview of a guarantee leaves two kinds of flag out of its "Flags".** The ticket asked only for thin and off share. Make 2 versions, and preview a guarantee for Evolution. Microscopy and Safety would never be asked, which shows only as "from 1 to 0" among eleven totals. A new Difficulty flag doesn't show at all. For that, make 1 version of 20 with a least per score of 7, Algebra at 80% with 20 of each, and Proof at 20% with 20 hard, and guarantee Proof.
- **A click is lost when the form moves under it.** Select Safety, type 2 in **At least**, and without pressing Enter click **Report a score for it**. The clash appears and pushes the form down, and the switch stays off. A new flag does the same, as with an **At most** of 1 for Digestion.
- **A subject's most falls hardest on its smallest topic.** Give Physiology at most 8, a third off its 12. Kidneys goes from 2 questions to none, and is flagged. That's the accepted rule and an earlier ticket's case, and **Ask every topic** cures it.
- **With Ask every topic on, adding a topic takes every count away** until it has a question. The page says why. README.md lists this as not yet seen by the owner.

### What was tried, and held

- 1,500 generated exams, of up to 300 branches, with and without guarantees, sharing and the switch, against a separate model in exact fractions. For 1,106 the CSV had the model's totals and the right off-share, thin and never-asked flags, added up, fitted the bank, kept the guarantees and was even across the versions. The other 394 rightly had no counts, and said why. In the 357 that asked every topic already, the switch changed no count.
- The last ticket's cases 2, 3, 5, 6 and 7, for their totals and what's in view.
- Odd numbers and names in the form and the bank, pastes in English and German, ragged and oversized blocks, copying the bank onto itself, and editing it while sorted.
- Dragging, moving by keys, combining, deleting and Undo. Replacing an exam and getting it back. Files that are empty, cut short or nested 20,000 deep. Full storage.
- Three exams at every limit, flat and five levels deep. A change or a preview took under a second.

## 2027-01-09, a second review, of 3a571ed

This one looked where the first didn't. It found two bugs, both in how the blueprint is shown, and none in the allocation or in saving. The code hasn't changed, so the two above are still open. Each case starts from the opening Biology example unless it says otherwise, and was seen in the built page in Chromium.

### Bugs

**1. The blueprint cuts the last digit off a count, so 40 hard questions read as 4.**

- *Input.* In a window 1280 pixels wide, turn on **Versions may share questions**, and make 6 versions of 200. Open **Blueprint**, and read its last row, Whole paper.
- *Right answer.* "200 60 · 100 · 40", as in the CSV. SPEC.md says that the counts add up to the paper's length, and this is the table that's handed on.
- *What it did.* The versions show "200 60 · 100 · 4". The cut is at the cell's edge, with no "…", and scrolling sideways doesn't bring the digit back.
- The figure overruns its cell at 1920 pixels too, and at 1060 five versions are enough. With 8 versions of 120, only the edge of the digit is lost.

**2. Printing while a branch is selected puts its form over the counts, on every page.**

- *Input.* In a window 1280 pixels wide, select Kidneys, open **Blueprint**, and print it on A4, upright. On the screen the form is in the side column, and covers nothing.
- *Right answer.* Every row can be read, as it can when nothing is selected. README.md doesn't mention printing, but the page has styles for it, and a branch stays selected after it's been edited.
- *What it did.* The form covers the bottom two fifths of all three pages. Ten of the blueprint's 23 rows, from Microscopy to Fossils, lose their counts and most of their names. Four of the five flags are covered too. **Outline** prints the same way.

### For the owner to decide

- **A reported score can be all hard questions, with no flag.** Make 1 version of 40, with two reported subjects: Algebra at 80%, with 50 easy, 50 medium and no hard, and Geometry at 20%, with 50 of each. Geometry gets 8 hard and nothing else, so that the paper has its 20%. The page says "Every promise is kept". Only the whole paper's mix is ever flagged.
- **One more question in the bank can deal the whole paper again.** Give DNA and proteins 3 easy in place of 2. Only two topics' totals change, but 21 of the blueprint's 23 rows do, and Kidneys goes from versions C and D to A and B. That would matter once the papers are being put together, and nothing warns of it.
- **In the bank, an arrow doesn't finish a cell as it does in a spreadsheet.** Click Heart and lungs' Easy, and type 5, Down, 6, Down, 7 and Enter. That one cell is saved as 567, and the two below it don't change. Right does the same. Enter and Tab do move on.
- **A long name doesn't wrap in Needs attention.** At 1280 pixels, rename Ecology "Ecology, ecosystems and the interdependence of organisms". The name's end and its "Thin score" badge can be seen only by scrolling the side column sideways.

### What was tried, and held

- What's only tested, on 500 generated exams against a separate model. In the 219 with counts, the mix was the closest possible and rightly flagged, and the versions were within one at each difficulty of each branch. Small topics were two apart between versions in 3, and never more. Each reason's figures and its "includes", "part of", "gives way" or "makes up for" were true. In the other 281, the figures of all 403 clashes were right, and each of 86 remedies for a small bank brought the counts back.
- 960 random clicks and keys, in eight sittings, without a crash. After each, a new tab showed the same exam, Undo went back to the start, and Redo came back to the end.
- Leaving a field half typed by another row, the picture, Close, Escape or Save. Bad numbers in the paper's settings. The difficulty slider at both ends. Double clicks.
- Fast typing down a bank of 285 topics, and pasting quotes, blank lines, or a block into an open cell. Names that look like formulas or dates, in the CSV and the clipboard.
- Opening a file twice, or with a byte order mark. Storage that's blocked, which the page reports.
- Scrolling and dragging in an outline of 300 branches whose rows wrap, a phone's width, and printing 8 versions or 210 branches with nothing selected.
