# Questions for Every Topic

An exam board promises a weight for every topic, but a forty-question paper can't hold half a question. This page turns an exam designer's outline of weights into whole questions for several versions of a paper, at every level and difficulty. It shows which reported scores would rest on too few, and previews the cures.

## Running it

The page runs in the browser, with no server. It's written in Stet, whose pages are experimental, and it has been tried only in Chromium.

    stet run --watch    # serves it at http://127.0.0.1:8080
    stet test           # runs the tests, which need Node 22.15 and Chromium
    stet prove          # proves the claims
    stet release        # writes the site to site/dist

## Designing an exam

The page opens on an example, and **New** starts a blank exam.

1. Set the paper's length, its versions, its mix of difficulties and the fewest questions that a score needs.
2. In **Outline**, nest subjects and topics. Select one to weight it, to guarantee it **At least** or **At most** so many questions, and to say whether it's reported. Drag it, or press Alt, Shift and an arrow, to move it.
3. In **Question bank**, type or paste how many easy, medium and hard questions each topic has.
4. Work through **Needs attention**. A thin score can be combined with its siblings, or guaranteed the least per score, and each cure has a preview.
5. Open **Blueprint** for the counts to hand on, and download them as CSV.

## An example

Start from the opening exam, which **New** also offers as **Example: biology**. It has 4 versions of 40 questions.

1. **Needs attention** lists five branches. Ecology, Evolution and Lab skills have thin scores, and Evolution's flag begins "Its score rests on 3–4 questions, and needs 5."
2. Under Evolution, press **Preview combining**. Lab skills, which has 2 questions, is ticked already. Together they would have 5–6, which is enough, and the preview says "Thin scores on the paper: 3 now, and 1 after."
3. Press **Combine**. The outline has a new subject, Evolution + Lab skills, with 5, 6, 5 and 5 questions in versions A to D. Ecology's is now the only thin score.
4. Open **Blueprint**. Its last row, Whole paper, reads "40 12 · 20 · 8" in every version. That's 40 questions, with 12 easy, 20 medium and 8 hard.
5. Press **Download CSV**. The file is `Biology, Paper 1.csv`, and this is its first row under the headings.

       Whole paper,100,40,,,40,12,20,8,40,12,20,8,40,12,20,8,40,12,20,8,

## What is proved

A *branch* is any subject or topic. Its *count* is how many questions it has in a version, and its *ideal* is the exact number that the weights promise it. It has *run out* if it uses every question that it has and is still below its ideal. A topic's *turn* is the one question that **Ask every topic** owes it. [The rules](#the-rules) define the other terms.

The proofs hold for every outline and setting. They begin with the exam as the page holds it, and end with the lists that the page draws from. No proof rules out a crash, such as an overflow, or says how long anything takes.

These are proved of the counts.

- Every version has exactly the paper's length, and all counts are whole.
- In each version and at each difficulty, a branch has the sum of its parts' questions.
- No topic uses more easy, medium or hard questions than it has. If versions share questions, that's for each version by itself.
- Every version keeps every guarantee. With **Ask every topic** on, every topic has a question in at least one version.
- There's an allocation just when some choice of counts would fill the versions, fit the bank, keep the guarantees and give each topic any turn that it's owed.
- If no branch in the exam can be blamed, every count is its ideal rounded up or down.
- Any two versions are within one question of each other in every branch, so no version gets a second question on a small topic while another has none.
- Allocating never loops forever.

These are proved of the flags and their reasons.

- A reported score is flagged as thin just when some version gives it fewer questions than the least per score.
- A branch is flagged as off share just when some version puts it more than one question from its ideal.
- A branch that's off share has a reason. So does an unasked topic whose most is 0, or that's worth a whole question in all the versions together.
- A reason names only branches of this outline that can be blamed, each for the limit that's named. A branch that has run out names itself.
- Without guarantees, and with **Ask every topic** off, a branch is more than one question below its ideal only if it has run out.

These are proved of clashes.

- There's no allocation just when there's a clash or the bank is too small.
- The clashes are the branches that need more than their room and have no such branch inside them. If there are none of those, only the whole paper can clash, and only if it has a subject.
- A clash's need and room, in all the versions together, are right, and the need is the greater. The limits that it lists add up to the figure that they explain.

These are proved of the lists that the page draws from.

- Each branch has one line, in the outline's order, with its own counts and its own thin and off-share flags.
- A line's ideal is the exact one that its flag was judged by. Rounding gives the nearest hundredth, and a half goes up.
- The list of why there are no counts has every clash, and is empty just when there's an allocation or no subject.
- The list behind **Needs attention** has every branch that's off share or thin, and calls no other branch so.
- An exam earns "Every promise is kept" just when it has a subject, it has an allocation, and nothing needs attention.

The claims are on `Quota`, `Plan`, `Cause`, `Verdict`, `Clash`, `Source`, `Line`, `Fraction`, `allocate`, `review`, `clashes_in`, `obstacles_in`, `lines_of` and `needs_and_rooms_rule_out_nothing`, in site/src/rules, and on `findings_in` and `is_all_clear`.

Two more things are checked as the page runs.

- The code that balances the difficulties is proved only to end, and for evening out the versions that's because it stops after 100 rounds. So its answer is checked against the rules above on every call, and a plainer allocation stands in if it's refused. The page wouldn't say so, and that allocation's mix and its rotation of small topics may be less even.
- An exam's limits are checked whenever it's edited, or read from a file or from storage.

## What is only tested

Whatever isn't listed above is only tested. That includes entering, saving, exporting, both previews and all that's drawn or worded, even the figures in a sentence. The generated exams are small, ordinary (up to 60 branches and 100 questions), or at the limits.

- At all three sizes, the balancing doesn't crash and isn't refused. The versions are within one question at each difficulty of each branch, and the mix of all the versions together is the closest that the topics' counts allow.
- The topics that are too small for every version rotate among the versions. With one difficulty, no version asks two more of them than another. With three, the versions' difficulty comes first, and about one ordinary exam in fifty is left with a wider gap.
- The totals match a plain model that hands out one question at a time. Only this checks how the others share the difference when a branch can be blamed.
- A reason names the nearest branches that are responsible, and a clash lists the right branches' limits.
- **Needs attention** also has the flags for the mix, for weights that don't add up and for topics that are never asked.
- What a preview shows is what accepting it gives.
- The largest exam is allocated, and its figures are rounded, without overflow.
- Every count in the picture, the outline and the blueprint is read back for two ordinary exams, and every count in the CSV for generated ones.
- The layout is measured with the widest figures that the limits allow, and the bank's refusals with 16 topics and with 200. How a printout is colored, and how it breaks across sheets, were only looked at.

## The rules

The page keeps these as well as those above.

### Weights and the outline

- A weight is a share of the branch above. Siblings may add up to 100 or to their parent's weight, so topics of 40 and 20 in a subject of 60 aren't flagged. Any other sum is taken in proportion, and the page says so.
- A new branch gets what's left of 100%, or its siblings' average if their weights add up already.
- Scaling and ungrouping round weights to hundredths, and none goes below 0.01, which can move an ideal a little. The weights keep their total, if it's enough for 0.01 each.
- Only a topic has questions, and it keeps them when branches are added, moved, scaled or ungrouped. If a handwritten file gives some to a branch that has parts, they don't count until its parts have gone.

### Guarantees and turns

- A branch's *least* and *most* are for its questions in each version. Each is a whole number from 0 to 300, or blank for none, and the least can't be above the most. They outrank weights and difficulty, and change no ideal.
- A guarantee stays on its branch through any change to the outline. A new group has none. Ungrouping drops the group's own, and says so.
- For **Ask every topic**, a subject with no topics inside it counts as a topic. The switch changes no weight, ideal, least or most. It's saved, opened and undone with the exam, and is off in a new exam, in the examples and in older files.
- A guarantee that's already met changes no count, in any version or at any difficulty. Nor does the switch, if every topic is asked already.

### Allocating

- Versions don't share questions, unless that's switched on.
- Allocating counts all the versions together. A branch's *need* is its least or its parts' needs added up, whichever is greater, and a topic that's owed a turn needs at least 1. Its *room* is its most or its parts' rooms added up, whichever is less, and a topic has no room beyond its bank.
- Subjects are rounded before their topics. Each part starts at its need, and each further question goes to the part furthest below its ideal that has room. A tie goes to the earlier branch.
- A shortage is made up within its subject if it can be. It's made up equally and not by weight, which keeps the largest miss small.
- The page gets closest for all the versions together, even where a looser allocation would have no flag.
- Weights come before difficulty. If the bank can't give both, the mix gives way, and is flagged once it's more than one question off.

### Reasons

- A branch *can be blamed* if it has run out, or if its least, its most or its turn keeps it from its ideal. A least is blamed only if it's above the ideal, a most only if it's below, and either only if every version has exactly that many. A turn is blamed only if the topic has just one question in all the versions together, and its ideal is less. If a topic's least gives it its turn, the least alone is blamed.
- A branch that's stuck at its own least or most names only itself, even if it would have had that count anyway. If its most is also all that it has, it's told both.
- A topic that's worth under a question in all the versions together may go unasked, and is then flagged. It's told that it's too small unless its own most is 0, even if its subject's most is 0.
- A reason names four branches of a kind at most, and then counts the others.

### When there are no counts

- A *clash* is a branch that needs more than it has room for, or subjects that can't make exactly the paper's length. The whole paper clashes for want of room only if mosts leave it less than the bank does.
- The page gives each clash's two figures and every limit behind them, naming the topics whose turns are counted.
- With **Ask every topic** on, a topic that has nothing in the bank or a most of 0 is a clash, so a new topic takes the counts away until it has a question. Too few places for the turns is a clash too, in the whole paper or under a subject's most. An exam with no subjects doesn't clash. If there would be no clash with the switch off, the heading is "Not every topic can be asked".
- A small bank and a clash are both shown if there are both. A remedy for a small bank is offered only if it allows every guarantee and turn.
- The reason is at the top of the page, and again in the side column, without the remedies' buttons. Under 1060 pixels there's no side column, so it's at the foot of the window, above any selected branch's form. In a window 720 pixels high, it can be read from low in the outline or the bank without scrolling back, and a long one scrolls in its own box.

### Thin scores

- Only siblings are combined. They go in a new reported group and stop being reported themselves. That changes no branch's ideal or stock, and no other branch's reporting. Ungrouping a reported group reports each of its parts.
- The preview of a guarantee shows the new totals and what would be thin or off share, but no other flag. If it would clash, it can't be applied. Both previews follow **Ask every topic**.
- A score's ± is a rough guide. It's one binomial standard error for a candidate who knows 70%, and takes no account of difficulty.

### Typing and pasting

- A weight means the same wherever it's typed or pasted, and one that's refused is told what's allowed. It may have one percent sign after it, with or without a space. That changes nothing, so `0.45` is 0.45%. It may have a decimal comma if the browser's language does.
- A count takes no percent sign. In the bank, a blank count is 0, and a blank name or weight is refused.
- Finishing a cell changes that cell alone. Up and Down finish an open cell and move by one, as Enter does, even with Shift or Control held. So do Left and Right if the cell was typed over. If it was opened by Enter, F2 or a double click, they move the caret.
- A paste is taken whole, as one change, or not at all. So one that reaches **In** or **Unused** is refused, unless it's blank there or matches what they show. After a paste or Delete, the line under the bank counts the cells whose value changed.
- The bank's reason for a refusal appears in the window's corner, and names the topic and the column of a cell that's at fault.

### Saving

- The browser keeps one exam, and the last 200 changes can be undone until the page is reloaded or another tab changes it. If the kept exam can't be read, the page says so and offers it as a download.
- **Save** and **Open** move the exam to and from a file. A file is refused if it has a guarantee that the form would refuse, or one on the whole paper.
- No change is saved over another tab's work that this one hasn't shown. A tab that finds a newer exam shows it, and refuses that one change.
- Any change by another tab drops a cell that's open in the bank, even a change to another row or to the paper's settings. The reason stays in the window until it's dismissed or the next entry is made.

### On the screen and on paper

- Every count can be read in full, clear of its neighbors, from 320 pixels up and on A4. On a screen, a table may have to be scrolled sideways. A subject's percentage in the picture isn't a count, so it may end in "…", and its tip has the whole figure.
- From 1024 pixels up, the bank's columns all fit without scrolling sideways, though a long name ends in "…". At those widths a name in the outline comes before its badges, which wrap, and the example's names are whole with eight versions.
- The page prints in one column, with the view that's open, and the same whether or not a branch is selected. A version's difficulties go under its total if there's no room beside it, so that eight versions fit upright A4.

## Limits

- An exam can have up to 300 questions, 8 versions, 300 branches and 5 levels, and a topic can have 9,999 questions of each difficulty. A weight is from 0.01 to 100.
- The previews don't list every flag that would change.
- Only the whole paper's mix is flagged, so one score may be all hard questions.
- Any change may deal the versions again, so download the blueprint before assembling papers.
- A browser that's killed may lose its last minute of changes, and two tabs that save within a few milliseconds may overwrite each other.
- A click can miss when a new message moves the form, and a long name doesn't wrap in **Needs attention**.

## The code

The code is in site/src, with its tests beside it.

- **rules/** has no vars or views. `room` works out needs and rooms, `clashes` finds where they're at odds, and `obstacles` lists why there are no counts. `quota` shares all the versions' questions down the outline, `deal` deals them to the versions like cards, and `steer` and `even_out` balance the difficulties. `review` flags the result, `causes` traces the flags, and `lines` lists it for the page. `editing` and `combining` change the outline, `preview` tries either cure for a thin score, and `reading` reads a weight or a guarantee that's entered.
- **The top folder** has the state in `desk`, its commands in `reshaping` and `documents`, refusals in `entering` and the CSV in `export`. The wording is in `findings`, `reasons` and the files that end in `words`.
- **views/** draws the page. `bank` gets its columns and saving from `bank_rows`, its open cell from `open_cell` and its messages from `bank_news`. `no_counts` explains the obstacles, and `combine` and `guarantee` share `preview_dialog`.
- **The tests** share their set-up in steps.tests, rules/samples.tests and rules/drawn.tests. A spec function or a plain model, such as `exact_need` or `plain_totals`, must stay apart from the code that it checks.

The page uses Stet's look, tree view, data table and grid, undo, dialog, toasts, tabs, menus, tooltips, shortcuts, range slider, file button and icons. It leaves extra/sortable, since the tree view moves its own rows, and extra/panes, since the page scrolls as a whole and the side column has no use for more width. It leaves MultiSelect, since the preview needs every sibling's count in sight at once.
