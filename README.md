# Questions for Every Topic

An exam board promises a weight for every topic, but a forty-question paper can't hold half a question. This page turns an outline of weights into whole questions for several versions of a paper, at every level and difficulty. It shows which reported scores would rest on too few, and previews combining them.

It runs in the browser, with no server. It's written in Stet, whose pages are experimental, and it has been tried only in Chromium.

    stet run --watch    # serves it at http://127.0.0.1:8080
    stet test           # runs the tests, which need Node 22.15 and Chromium
    stet prove          # proves the claims
    stet release        # writes the site to site/dist

## Using it

It opens on an example, and **New** starts a blank one.

1. Set the paper's length, its versions, its mix of difficulties and the fewest questions that a score needs.
2. In **Outline**, nest subjects and topics. Select one to weight it and to say whether it's reported. Drag it, or press Alt, Shift and an arrow, to move it.
3. In **Question bank**, type or paste how many easy, medium and hard questions each topic has.
4. Work through **Needs attention**. For a thin score, **Preview combining** shows what joining it to its siblings would do.
5. **Blueprint** has the counts to hand on, and downloads them as CSV.

The browser keeps one exam, and changes to it can be undone. **Save** and **Open** move it to and from a file.

## The rules that it keeps

A *branch* is any subject or topic. These are **proved** of the allocation, for every outline and setting:

- Every version has exactly the paper's length. In each version and at each difficulty, a branch's count is the sum of its parts'. All counts are whole.
- No topic uses more easy, medium or hard questions than it has.
- There's an allocation whenever the bank has enough questions to fill the versions, and none otherwise.
- A branch is flagged just when some version puts it more than one question from its ideal share, which is worked out in exact fractions.
- The flag's reason is true. A branch that's under has used every question that it has. One that's over names at least one branch that has run out.
- Any two versions are within one question of each other in every branch, so no version gets a second question on a small topic while another has none.
- A reported score is flagged as thin just when some version gives it fewer questions than the minimum.

The claims are on `Quota`, `Plan`, `Verdict`, `allocate` and `review`, in site/src/rules. They're about calls that return, so they don't rule out a crash or an endless loop.

These are **only tested**:

- With plenty of questions, every count is its ideal rounded up or down.
- The paper's mix of difficulties is the closest that the topics' counts allow, compared with trying every mix on small exams. The versions are within one question at each difficulty of each branch. The code that does this isn't proved, so its answer is checked against the rules above on every call, and a plainer allocation stands in if it's refused.
- The branches that a reason names are the nearest ones that ran out.
- Combining changes no topic's ideal, and moving or ungrouping loses no questions.
- The largest exam is allocated without overflow.
- All that's drawn, worded, saved or exported, including which row shows which counts.

## Where the brief was silent

- **Versions don't share questions,** unless that's switched on. Then each version by itself has to fit the bank.
- **A weight is a share of the branch above.** Siblings may add up to 100, or to their parent's weight. Any other sum is taken in proportion, and the page says so.
- **Subjects are rounded before their topics,** and a shortage is made up within its subject if it can be. So a topic may be flagged where bending its subject's count would have spared it. A tie goes to the earlier branch.
- **Weights come before difficulty.** If the bank can't give both, the mix gives way, and is flagged once it's more than one question off.
- **Only siblings are combined.** They go in a new reported group and stop being reported themselves. Ungrouping a reported group reports each of its parts.
- **A score's ± is a rough guide.** It's one binomial standard error for a candidate who knows 70%, and takes no account of difficulty.
- **The limits** are 300 questions, 8 versions, 300 branches, 5 levels, and 9,999 questions of a difficulty in a topic. A weight is from 0.01 to 100.

## The code

site/src/rules has no vars or views. `quota` shares all the versions' questions down the outline, `deal` deals them to the versions like cards, `steer` and `even_out` balance the difficulties, and `review` flags the result. site/src/desk.stet has the state, and site/src/views draws it.

It uses Stet's look, tree view, data table and grid, undo, dialog, toasts, tabs, menus, tooltips, shortcuts, range slider, file button and icons. It leaves these:

- extra/sortable, since the tree view moves its own rows.
- extra/panes, since the page scrolls as a whole and the side column has no use for more width.
- MultiSelect, since the preview needs every sibling and its count in sight at once.
