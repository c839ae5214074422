# Reviews

## 2027-01-09, of 781d563

Two bugs were found, and neither is in the allocation. Each case starts from the opening Biology example unless it says otherwise, and was seen in the built page in Chromium.

### Bugs

**1. Finishing one cell in the bank erases what another tab saved in that row, without a word.**

- *Input.* Open the page in two tabs, each on **Question bank**. In the first, type `12x` in Heart and lungs' Easy, and leave the slip there, with or without pressing Enter. In the second, rename that topic Circulation, and give it a weight of 45 and 99 medium. Go back to the first, where the row now shows those three changes. Delete the `x` and press Enter.
- *Right answer.* Circulation, 45%, 12, 99, 6, since only Easy was edited. Or else the edit is refused with a reason, as README.md says of a change to an exam that another tab has saved.
- *What it did.* The row becomes Heart and lungs, 40%, 12, 14, 6, in both tabs and after a reload. Neither tab says anything, and the second has nothing to undo. Only Undo in the first tab, before it's reloaded, brings the work back.
- *It also reaches another exam.* Leave `12x` in Nerves and hormones' Easy, and in the second tab choose **New**, then **Example: driving theory**. Finish the cell in the first. The driving test's Warning signs, 40%, 6, 4, 1 becomes Nerves and hormones, 35%, 12, 12, 7.
- A cell that holds a valid number is saved as the tab is left, and does no harm.

**2. Under 1060 pixels, deleting a branch can take all the counts away with no explanation in view.**

- *Input.* In a window of 1024 by 720, make 6 versions. Scroll down to Evolution, select it, and choose **More**, then **Delete**.
- *Right answer.* "The bank is 4 questions short" can be read without scrolling back. README.md says so of a shortage that's made low in the outline, and it's what the ticket on asking every topic complained of.
- *What it did.* The counts vanish, and the only message in the window is "Deleted Evolution." The explanation ends 284 pixels above the window.
- The bank has the same gap at that size. Turn on **Ask every topic**, and paste three zeros over Safety's counts. The clash is above the window.

### For the owner to decide

- **The preview of combining doesn't say what would go off share.** Make 1 version of 40, with four reported subjects: Algebra 70%, Logic 7.5% and Sets 7.5%, each with 40 of each difficulty, and Geometry 15%, with 1 of each. Preview combining Logic, which suggests Geometry. It says "Enough", and that Logic goes from 4 to 6. Only after **Combine** is Logic flagged as off share, at twice its ideal.
- **The preview of a guarantee leaves two kinds of flag out of its "Flags".** The ticket asked only for thin and off share. Make 2 versions, and preview a guarantee for Evolution. Microscopy and Safety would never be asked, which shows only as "from 1 to 0" among eleven totals. A new Difficulty flag doesn't show at all. For that, make 1 version of 20 with a least per score of 7, Algebra at 80% with 20 of each, and Proof at 20% with 20 hard, and guarantee Proof.
- **A click is lost when the form moves under it.** Select Safety, type 2 in **At least**, and without pressing Enter click **Report a score for it**. The clash appears and pushes the form down, and the switch stays off. A new flag does the same, as with an **At most** of 1 for Digestion.
- **A subject's most falls hardest on its smallest topic.** Give Physiology at most 8, a third off its 12. Kidneys goes from 2 questions to none, and is flagged. That's the accepted rule and an earlier ticket's case, and **Ask every topic** cures it.
- **With Ask every topic on, adding a topic takes every count away** until it has a question. The page says why. README.md lists this as not yet seen by the owner.

### What was tried, and held

- 1,500 generated exams, of up to 300 branches, with and without guarantees, sharing and the switch, against a separate model in exact fractions. For 1,106 the CSV had the model's totals and the right off-share, thin and never-asked flags, added up, fitted the bank, kept the guarantees and was even across the versions. The other 394 rightly had no counts, and said why. In the 357 that asked every topic already, the switch changed no count.
- The last ticket's cases 2, 3, 5, 6 and 7, for their totals and what's in view.
- Odd numbers and names in the form and the bank, pastes in English and German, ragged and oversized blocks, copying the bank onto itself, and editing it while sorted.
- Dragging, moving by keys, combining, deleting and Undo. Replacing an exam and getting it back. Files that are empty, cut short or nested 20,000 deep. Full storage.
- Three exams at every limit, flat and five levels deep. A change or a preview took under a second.
