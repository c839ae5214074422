# Questions for Every Topic

An exam board promises a weight for every topic, but a forty-question paper can't hold half a question. This page turns an outline of weights into whole questions for several versions of a paper, at every level and difficulty. It shows which reported scores would rest on too few, and previews combining them.

It runs in the browser, with no server. It's written in Stet, whose pages are experimental, and it has been tried only in Chromium.

    stet run --watch    # serves it at http://127.0.0.1:8080
    stet test           # runs the tests, which need Node 22.15 and Chromium
    stet prove          # proves the claims
    stet release        # writes the site to site/dist

## Using it

It opens on an example, and **New** starts a blank one.

1. Set the paper's length, its versions, its mix of difficulties and the fewest questions that a score needs. **Ask every topic** gives even the smallest a turn.
2. In **Outline**, nest subjects and topics. Select one to weight it, to guarantee it **At least** or **At most** so many questions, and to say whether it's reported. Drag it, or press Alt, Shift and an arrow, to move it.
3. In **Question bank**, type or paste how many easy, medium and hard questions each topic has.
4. Work through **Needs attention**. For a thin score, **Preview combining** shows what joining it to its siblings would do, and **Preview a guarantee** what giving it the least per score would.
5. **Blueprint** has the counts to hand on, and downloads them as CSV.

The page prints in one column, with the view that's open, and the same whether or not a branch is selected.

If there are no counts, the reason is at the top of the page and in the side column. Under 1060 pixels there's no side column, so it's at the foot of the window, above the selected branch's form if there is one.

Wherever a weight is typed or pasted, it may have one percent sign after it, with or without a space. That changes nothing, so `0.45` is 0.45%. It may have a decimal comma if the browser's language does. A count takes no percent sign. In the bank, a blank count is 0, and a blank name or weight is refused.

In the bank, Up and Down finish an open cell and move, as Enter does. So do Left and Right if the cell was typed over. If it was opened by Enter, F2 or a double click, they move the caret.

A paste is taken whole, as one change, or not at all. So one that reaches **In** or **Unused** is refused, unless it's blank there or matches what they show. The bank's reason for a refusal appears in the window's corner, and names the topic and the column of a cell that's at fault. After a paste or Delete, the line under the bank counts the cells whose value changed.

The browser keeps one exam, and the last 200 changes can be undone until the page is reloaded or another tab changes it. **Save** and **Open** move it to and from a file. If a tab finds that another has saved since it last heard, it shows the newer exam and refuses that one change. If another tab changes the exam while a cell of the bank is open, what was typed there is dropped, and the reason stays in the window until it's dismissed or the next entry is made. If the kept exam can't be read, the page says so and offers it as a download.

## Guarantees

A branch's *least* and *most* are for its questions in each version. Each is a whole number from 0 to 300, or blank for none, and the least can't be above the most. They outrank weights and difficulty, and change no ideal.

- **Allocating** counts all the versions together. A branch's *need* is its least or its parts' needs added up, whichever is greater. Its *room* is its most or its parts' rooms added up, whichever is less, and a topic has no room beyond its bank. Each part starts at its need, and each further question goes to the part furthest below its ideal that has room.
- **A clash** is a branch that needs more than it has room for, or subjects that can't make exactly the paper's length. There's then no allocation. The page names each clash that has none inside it, with its two figures and where they come from.
- **A reason** names the nearest branches that ran out, were raised by their least or were held down by their most. A least is blamed only if it's above its branch's ideal, a most only if it's below, and either only if every version has exactly that many. A topic that's never asked gets such a reason too, if its most is 0 or it's worth a whole question in all the versions together.
- **A guarantee stays on its branch** when that's moved, split or combined. A new group has none. Ungrouping drops the group's own, and says so.

## Asking every topic

With **Ask every topic** on, every topic has a question in at least one version, which is its *turn*. A subject with no topics inside it counts as a topic. The switch is saved, opened and undone with the exam, and is off in a new exam, in the examples and in older files.

- **Allocating** goes on as above, but a topic's need is at least 1 in all the versions together. No weight, ideal, least or most changes, and both previews follow the switch. If every topic is asked already, it changes no count.
- **A reason** can also name a topic that was given its turn. That's blamed only if the topic has just one question in all the versions together, and its ideal is less.
- **A clash** counts the turns among its needs, and names the topics that they're for.

## The rules that it keeps

A *branch* is any subject or topic, and its *count* is how many questions it has in a version. It has *run out* if it uses every question that it has and is still below its ideal share. It *can be blamed* if it has run out, or if its least, its most or its turn keeps it from its ideal, as the two sections above say.

The proofs begin with the exam as the page holds it, and end with the lists that the page draws from. Entering, saving and both previews are only tested. So is all that's drawn or worded, including the figures in a reason's or a clash's sentence, and the notice that the bank is too small. No proof rules out a crash, such as an overflow, or says how long anything takes.

These are **proved** of the counts, for every outline and setting:

- Every version has exactly the paper's length. All counts are whole.
- In each version and at each difficulty, a branch has the sum of its parts' questions.
- No topic uses more easy, medium or hard questions than it has. If versions share questions, that's for each version by itself. How near the difficulties come to the paper's mix is only tested.
- Every version keeps every guarantee.
- With **Ask every topic** on, every topic has a question in at least one version.
- There's an allocation just when some choice of counts would fill the versions, fit the bank, keep the guarantees and give each topic any turn that it's owed.
- If no branch in the exam can be blamed, every count is its ideal rounded up or down. If one can, how the others share the difference is only tested.
- Any two versions are within one question of each other in every branch, so no version gets a second question on a small topic while another has none.
- Allocating never loops forever.

These are **proved** of the flags and their reasons:

- A reported score is flagged as thin just when some version gives it fewer questions than the least per score.
- A branch is flagged as off share just when some version puts it more than one question from its exact ideal.
- A branch that's off share has a reason. So does an unasked topic whose most is 0, or that's worth a whole question in all the versions together.
- A reason names only branches of this outline that can be blamed, each for the limit that's named. A branch that has run out names itself. That any other branch it names is the one responsible is only tested.
- Without guarantees, and with **Ask every topic** off, a branch is more than one question below its ideal only if it has run out.

These are **proved** of clashes:

- There's no allocation just when there's a clash or the bank is too small.
- The clashes are the branches that need more than their room and have no such branch inside them. If there are none of those, only the whole paper can clash, and only if it has a subject.
- A clash's need and room, in all the versions together, are right, and the need is the greater. The limits that it lists add up to the figure that they explain. That they're the right branches' limits is only tested.

These are **proved** of the lists that the page draws from:

- Each branch has one line, in the outline's order, with its own counts and its own thin and off-share flags.
- A line's ideal is the exact one that its flag was judged by. Rounding gives the nearest hundredth, and a half goes up.
- The list behind **Needs attention** has every branch that's off share or thin, and calls no other branch so.
- An exam earns "Every promise is kept" just when it has a subject, it has an allocation, and that list is empty. That the list also has the flags for difficulty, weights and topics that are never asked is only tested.

The claims are on `Quota`, `Plan`, `Cause`, `Verdict`, `Clash`, `Source`, `Line`, `Fraction`, `allocate`, `review`, `clashes_in`, `lines_of` and `needs_and_rooms_rule_out_nothing`, in site/src/rules, and on `findings_in` and `is_all_clear`.

These are **checked as the page runs**:

- The code that balances the difficulties is proved only to end, and for evening out the versions that's because it stops after 100 rounds. So its answer is checked against the rules above on every call, and a plainer allocation stands in if it's refused. The page wouldn't say so, and that one's mix and turns may be less even.
- An exam's limits are checked whenever it's edited, or read from a file or from storage.

These are **only tested**. The generated exams are of three sizes: small, ordinary (up to 60 branches and 100 questions), and at the limits.

- At all three sizes, the balancing doesn't crash and isn't refused. The versions are within one question at each difficulty of each branch, and the mix of all the versions together is the closest that the topics' counts allow.
- The topics that are too small for every version are shared out among the versions. With one difficulty, no version asks two more of them than another. With three, the versions' difficulty comes first, and about one ordinary exam in fifty is left with a wider gap.
- The totals are those of a plain model that hands out one question at a time, with guarantees and turns and without, so a tie goes to the earlier branch.
- Guarantees that are already met change no count, in any version or at any difficulty. Nor does turning on **Ask every topic** when every topic is asked already.
- The branches that a reason names are the nearest ones that are responsible.
- The preview of a guarantee shows the totals that applying it gives, and what would be thin or off share, but no other flag. One that would clash can't be applied.
- The flags for the mix, for weights that don't add up and for topics that are never asked.
- Combining changes no branch's exact ideal, stock or guarantee, and changes which scores are reported only for the chosen branches and their group. The preview's counts, shifts and thin scores are those of the combined exam.
- Each topic keeps its own questions, and each branch its guarantee, when branches are added, moved, scaled or ungrouped. Scaled and ungrouped weights keep their total, if it's enough for 0.01 each.
- No change is saved over another tab's work that this one hasn't shown. Two saves within a few milliseconds aren't covered.
- Finishing a cell changes that cell alone, however it was opened and left. One that's open when another tab saves is dropped, with the reason in the window.
- A weight means the same in the branch form and in the bank, with or without its percent sign. One that's refused is told what's allowed.
- A paste is taken whole or changes nothing, and the bank counts just the cells that it changed. The reason for a refusal in the bank is within the window, for 16 topics and for 200.
- Every count is whole and clear of its neighbors, from 320 pixels up and with the print styles at A4's widths. That's measured for the widest figures that the limits allow. On a screen, a table may have to be scrolled sideways.
- With the print styles, every view has the same words in the same places whether or not a branch is selected. How it's colored, and how it breaks across sheets, were only looked at.
- From 1024 pixels up, the bank's columns all fit without scrolling sideways. A long name still ends in "…".
- From 1024 pixels up, a name in the outline comes before its badges, which wrap. The example's names are whole with eight versions.
- In a window 720 pixels high, a clash or a shortage that's made low in the outline or the bank can be read without scrolling back, with or without a selected branch. A long explanation scrolls in its own box.
- The largest exam is allocated, and its figures rounded, without overflow.
- All that's drawn, worded, saved or exported. Every count in the picture, the outline and the blueprint is read back for two ordinary exams, and in the CSV for generated ones.

## Limits

- The previews don't list every flag that would change.
- Only the whole paper's mix is flagged, so one score may be all hard questions.
- Any change may deal the versions again, so download the blueprint before assembling papers.
- A click can miss when a new message moves the form, and a long name doesn't wrap in **Needs attention**.

## Where the ticket on saving what was typed was silent

The owner hasn't seen these yet.

- **Any change by another tab drops an open cell,** even one to another row or to the paper's settings.
- **An arrow finishes a cell with Shift or Control held too,** and moves by one cell.
- **On paper, a version's difficulties go under its total** if there's no room beside it, so that eight versions fit upright A4.
- **A subject's percentage in the picture isn't a count,** so it may end in "…". Its tip has the whole figure.

## Where the ticket on asking every topic was silent

The owner has accepted these.

- **A topic that can't be asked is a clash,** and isn't passed over. That's one with nothing in the bank or a most of 0. So with the switch on, a new topic takes the counts away until it has a question.
- **Too few places for the turns is a clash too,** in the whole paper or under a subject's most. If there would be no clash with the switch off, the heading is "Not every topic can be asked". A remedy for a small bank is offered only if it leaves every topic its turn.
- **An exam with no subjects has no topic to ask,** so it doesn't clash.
- **A topic whose least gives it its turn is blamed for the least alone.**
- **The side column explains a small bank too,** but the remedies' buttons are only at the top.

## Where the ticket on guarantees was silent

The owner has accepted these.

- **A small bank and a clash are both shown** if there are both. The whole paper clashes for want of room only if mosts leave it less than the bank does. A remedy for a small bank is offered only if the guarantees allow it too.
- **A branch that's stuck at its own least or most names only itself,** even if it would have had that count anyway. If its most is also all that it has, it's told both.
- **An unasked topic that's worth under a question is still told so,** unless its own most is 0. That holds even if its subject's most is 0.
- **A reason names four branches of a kind at most,** and then counts the others. A clash lists every limit behind its figure.
- **A file is refused** if it has a guarantee that the form would refuse, or one on the whole paper.

## Where the brief was silent

The owner has accepted these.

- **Versions don't share questions,** unless that's switched on. Then each version by itself has to fit the bank.
- **A weight is a share of the branch above, and siblings may add up to 100 or to their parent's weight.** So topics of 40 and 20 in a subject of 60 aren't flagged. Any other sum is taken in proportion, and the page says so.
- **Subjects are rounded before their topics,** and a shortage is made up within its subject if it can be. A tie goes to the earlier branch.
- **A shortage is made up equally,** and not by weight, which keeps the largest miss small.
- **Accuracy isn't given up to avoid a flag.** The page gets closest for all the versions together, even where a looser allocation would have no flag.
- **A very small topic may go unasked,** if it's worth under a question in all the versions together. It's flagged.
- **Weights come before difficulty.** If the bank can't give both, the mix gives way, and is flagged once it's more than one question off.
- **Only siblings are combined.** They go in a new reported group and stop being reported themselves. Ungrouping a reported group reports each of its parts.
- **Scaling and ungrouping round weights to hundredths,** and none goes below 0.01. That can move a branch's ideal a little.
- **A new branch gets what's left of 100%,** or its siblings' average if their weights add up already.
- **Only a topic has questions.** If a file that was written by hand gives some to a branch that has parts, they don't count until its parts have gone.
- **A score's ± is a rough guide.** It's one binomial standard error for a candidate who knows 70%, and takes no account of difficulty.
- **A browser that's killed may lose its last minute** of changes.
- **The limits** are 300 questions, 8 versions, 300 branches, 5 levels, and 9,999 questions of a difficulty in a topic. A weight is from 0.01 to 100.

## The code

site/src/rules has no vars or views. `room` works out needs and rooms, `clashes` finds where they're at odds, `quota` shares all the versions' questions down the outline, `deal` deals them to the versions like cards, `steer` and `even_out` balance the difficulties, `review` flags the result, `causes` traces the flags, `lines` lists it for the page, `preview` and `trial` try a change, and `reading` reads a weight or a guarantee that's entered. site/src/desk.stet has the state, entering.stet shows refusals, and site/src/views draws it.

It uses Stet's look, tree view, data table and grid, undo, dialog, toasts, tabs, menus, tooltips, shortcuts, range slider, file button and icons. It leaves these:

- extra/sortable, since the tree view moves its own rows.
- extra/panes, since the page scrolls as a whole and the side column has no use for more width.
- MultiSelect, since the preview needs every sibling and its count in sight at once.
