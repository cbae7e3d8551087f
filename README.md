# Bridge Load Test Positions

A web page that finds where to park weighed trucks on a beam bridge, so as to reach a target bending at each instrumented section in few, gradual stages, without overloading any other. It has no server, and keeps your project in the browser.

It's written in Stet, whose pages are experimental, and has only been tried in Chromium. What it makes is a draft, for the engineer in charge to check.

## Using it

1. Enter the spans and their limits, the trucks' axles and overhangs, your targets and the site's rules, or start from one of the examples. The page searches again after each change.
2. Look through the plan. It's made of **load cases**, each of which starts from an empty deck and serves one or more targets. A case's trucks drive on one at a time, and a **stage** ends with a pause for readings. A truck may **halt** for one on its way. Step through the stages, play the case, or slide through the sampled positions.
3. Steer it. Drag a truck, move it with the arrow keys or type its position to **pin** it there, or click it to pin it where it stands. **Block off an area** of the deck. **Search again** tries other arrangements around your pins.
4. Open the **field sheet**, to print it or download it as CSV. Save and Open keep a project in a file.

The browser keeps one project. Before Examples or Open replaces it, the page asks whether to save it to a file first, go on without saving, or cancel. Undo brings it back until you reload.

```
stet run --watch    # serves it at http://127.0.0.1:8080
stet test           # runs the tests
stet prove          # proves the claims
stet release        # writes the site to site/dist
```

## Halts and the rise

- A truck may halt for readings wherever it could park, which is to the centimetre unless there are chalk marks, and then goes on forward in its lane. Each halt ends a stage, and counts toward targets like any other. The next truck starts once this one is in its final place.
- The rise applies to every section with a target, in the target's sense, through the whole test. A section's **level read** is the most that it had at any earlier reading, in any case, and starts at 0. A stage's **rise** there is the most that it has in the stage, at the reading or at any sampled position, less the level read, as a percentage of the target. Exactly your rise is allowed.
- A truck halts only to keep the rise, and at most 20 times in a case. After that it goes on to its final place. Where a blocked area forces a steep stage, it halts at the last place before the area and the first after it.
- Each reading gives its stage's steepest rise, rounded up and never below 0%. A stage that's steeper than you prefer has a caution on the plan, the sheet and the CSV, which names the section.
- The search puts reaching targets first, and then looks for gentle stages and few of them, counting halts. A case with no pins is left out if earlier cases reach all its targets, and each of those joins the first case that reaches it.
- A pin holds a truck's final place, and pinned trucks halt too. A halt can't be typed or dragged. Clicking a halted truck pins or frees its final place.
- On the sheet and the CSV, each case begins with a zero reading, and ends with backing out and reading the empty deck. These aren't stages.

## Chalk marks

- **Chalk marks every,** on the Site tab, is Off, 0.25 m, 0.50 m or 1.00 m. It's saved with the project, and changing it is a change like any other. It's Off in the examples, a blank project and anything that was saved before there were marks.
- Marks are whole multiples of that distance from the left abutment, whichever end a truck comes from. They go on past both ends of the deck.
- A truck's front axle parks and halts on marks, and every prediction, rise and percentage is for those positions. The search chooses among them for free trucks.
- A pinned truck parks at the mark nearest its pin. Halfway between two, it takes the one that it comes to first. The pin remembers the position that you gave it, and the truck goes back there when you turn marks off.
- In each stage a truck goes to the furthest mark that your rise allows, or to the next mark if none does. The other rules for halts stand.
- A dragged truck lands on a mark. An arrow key moves it by one mark, or four with Shift.
- The sheet and the CSV say how far apart the marks are, unless they're off.

## Cautions and targets

- A span's limit can be exceeded between checked sections. If it is when a truck halts or parks, with a reading or without, that stage has a caution on the plan, the sheet and the CSV. It has one at most, for its worst peak. A truck on its way gets none.
- A truck that parks belongs to the stage in which it gets there, so the next stage doesn't repeat its caution.
- A target is reached at the first reading of the whole test that has all of it, and exactly the target counts. If a later reading has more, the card, the sheet and the CSV name both, as in "Reached at stage 1.4, best at stage 1.10". The percentage, the bending and the stage that a click on the card shows are the best reading's.

## Pinning

- A press on a truck that stays within 6 screen pixels of where it began is a click, by mouse or by touch. It pins or frees the truck in its place and lane, and the plan stays as it is. Trucks only move afterwards if a search was already under way, or if freeing that one may let an unused pin be used.
- Once a press has gone further it's a drag, measured from where it began. A drag never frees a truck. If it comes back to its start, it pins a free truck there and leaves a pinned one as it was.
- A row's button does what it showed when you pressed it, however long you hold it, and even if a search moves the row meanwhile. "Pin" leaves the truck pinned, at the position that you've just typed if there is one, and "Pinned" frees it. So does a click on the truck. A press that slides off the button doesn't count, though what you typed does.
- **Bring on** pins a spare truck wherever the spacing, blocked areas and open ends let it park beside the case's other trucks, pinned or free, even with some axles off the deck. It takes the place whose front axle is nearest the case's first section, to the centimetre, or on a mark if marks are on. Ties go to the left, then to the first lane, and then to the left end. Limits are judged afterwards, as for any pin.

## The rules, and what's proved

The search only proposes. A load case gets into the plan only if it passes a check, and the proofs are about the plans that do.

The **checked sections** are your own and every tenth point of every span. Each has the tightest of the limits that you entered for that place. A drive's **sampled positions** are at every step that you set, from the abutment on, and wherever one of the truck's axles stands on a checked section.

### Proved, for every project

- **No limit is exceeded at a checked section,** when trucks park or halt, or at any sampled position as one drives on.
- **Every axle of every truck counts toward the bending,** with its own weight and at its own place.
- **Trucks keep their spacing.** No part of a truck's body comes within the minimum spacing of another's in its lane, parked or anywhere on its way. A body runs from nose to tail, by the overhangs that you entered.
- **A truck appears at most once in a stage.** It's one of yours, in a lane that exists, and comes from an end that's open.
- **No part of a body parks or halts in a blocked area,** or enters one that's closed. Touching its edge counts as being in it.
- **With marks on, every front axle that parks or halts is on a mark.**
- **A pinned truck parks at the mark nearest its pin,** or the first that it comes to of two. Finding that mark is proved. That the truck parks there is only tested.
- **Each stage brings on more trucks or moves one forward, and a case ends with all its trucks in their final places.** Only the truck that came on last can be at a halt, and none halts more than 20 times in a case.
- **The loading order lists every halt and final place, in order.** It's proved that it has the position of every reading. Its order, and the rows for trucks that park with no reading, are only tested.
- **No stage's rise is understated at any section with a target, and a stage that's steeper than you prefer gets a caution.** That a rise isn't overstated, and names the right section, is only tested.
- **Whenever a truck halts or parks with a limit exceeded at a corner of the bending diagram, that stage gets a caution,** for at least that percentage. That the corners are at every axle and support, that no other place is worse, and that a caution isn't overstated or needless, are only tested.
- **A plan is checked against the project that was searched,** or the one that it was saved with.
- **The check refuses only what breaks a rule.** That's proved for the rules as the code states them. That they're no stricter than this list is only tested.
- **A target's percentage is that of the plan's best reading, rounded down,** at your section and in its sense. It counts as reached only if that reading has all of it.
- **The stage that reaches a target has all of it, and no earlier stage of the whole test does.** One is named just when the target is reached.
- **Bring on finds a place with room if there is one, and none is nearer.** That's for the rules of room as the code states them. How ties go, and that the page asks with the right trucks and section, are only tested.
- **The share of a limit that a bending uses is rounded up,** so it's over 100% just when the limit is exceeded. Finding where a stage comes nearest to a limit is only tested.

### Where the proofs stop

- **Between checked sections, and between sampled positions.** A span's limit can be exceeded there. You get a caution if that happens where a truck halts or parks, and none if it happens while one drives on.
- **At the beam model.** The proofs take as given the bending that one load causes at a section. That it's right for an elastic beam is only tested. Each truck's bending is rounded to a whole N·m before it's added up and compared with a limit.
- **At what you see.** The proofs are about the plan. That the page searches the project that you entered is only tested, and so is that the screen, the sheet and the CSV give that plan's positions, predictions, percentages, stages and cautions.
- **At how good a plan is.** An empty plan keeps every rule, so it's only tested that the search reaches your targets and follows your pins.
- **At errors.** It isn't proved that the search or the model always finishes without one.

### Checked at run time

- Each load case goes through the proved check as it's added to a plan. So do its halts and the order of its stages. If the search ever proposed one that was refused, it would stop with an error and not show it.
- A plan that's kept with a project is checked again whenever it's read. If it fails, there's a new search.
- While the plan's project differs from the one that you've entered, the page says "Searching…" and withholds the field sheet.
- A number that's typed or read from a file is refused if it's out of range. A field then says what it takes, as its tooltip does.

### Only tested

- **The beam model.** It's compared with textbook results, and with a second method on generated beams, for trucks of one to nine axles all the way across.
- **The search:** that it reaches targets, keeps pins or reports them, and uses few and gentle stages. It's a randomized search and may miss the best plan, so a target that isn't reached may still be reachable. On small cases it's compared with trying every arrangement.
- **Where trucks halt:** that they keep the rise wherever they can, that no halt is needless, that they go to the furthest mark that the rise allows, and which cases are left out.
- **Finding what to warn of:** the place where a stage comes nearest to a limit, and a peak between checked sections. These are compared with the second method.
- **Clicks, taps, drags and the pin button,** in Chromium, with a mouse and with emulated touch.
- **That Examples and Open ask before replacing your work,** and that each number field takes just what it says.
- **All that the page shows:** its drawings, slider, tables, cautions and field sheet, on the screen, on paper and as CSV. A truck that you're dragging or have just moved is drawn before it's checked, and is labelled so.

An **audit** also works out whole plans' limits, spacing, marks, rises, halts and percentages again, an axle at a time and by the second method. It's run on the examples' plans, on those of generated projects, and on the trucks as a crew would park them from the field sheet's text, each with marks and without.

## The model, and choices that the brief left open

- The deck is one elastic beam on rigid supports, with a stiffness for each span. Every lane loads it in full. There's no dead load, impact, skew or sharing between girders, so targets and limits are for the bending that the trucks add. Units are metres and kN.
- Nothing is promised between checked sections, or between sampled positions. "Where the proofs stop" says when there's a caution.
- A section's own limit can tighten its span's, but not loosen it. A pier has the tighter of its two spans' limits.
- Spacing and blocked areas go by bodies, and exactly the minimum spacing is allowed. Bending, pins and the sheet's positions go by axles. A truck may park with some axles off the deck, but a nose or a tail alone doesn't put it on.
- An overhang is from 0 to 10 m. A project that was saved before there were any opens with overhangs of 0 and its own spacing, so enter them before you rely on its plan.
- A body is drawn at its entered length, unless that's under 18 pixels. It then gets a longer tail.
- Trucks drive on forward in one lane and never overtake. They back out in the reverse order, which retraces the positions that were checked.
- The rise is a preference, and not a limit. The search would rather load steeply, or go well past a target, than miss it.
- A truck doesn't halt just to save a stage, so three trucks of 30% take three stages with a rise of 50%, and not two. Nor does it halt just to reach a target that it passes.
- A truck goes as far as the rise allows in each stage. But it also halts at a sampled peak, even in an earlier case, if that reading keeps a later stage gentle. With marks, that's the mark where the section has the most.
- If a target is so small that a single centimetre or mark is steep, a truck halts at each one until it runs out of halts, with a caution each time.
- A truck is always read in its final place if its case's target would otherwise get less, as when a counterweight follows it.
- A case whose only pins can't be used still counts as having pins, so it isn't left out. Nor is a case of a kept plan.
- The CSV writes "Stage 1.10", which a spreadsheet can't read as a number. It has a case's predictions in one table, where the screen and the sheet divide them to fit.
- Only the limits bound how far a plan goes past a target. If blocked areas leave no gentler way, a small target may be reached at 400%, with a caution.
- A pin belongs to one load case, and is removed with its truck or with that case's first target, even if the target is only left blank. One that would break a rule isn't used, and is reported with the reason. Of two pins that clash, the older is kept. Of pins that overload the deck between them, as many of the oldest are kept as the search can use together, in any order and with free trucks to balance them.
- A pin is judged at its mark. If it can't be used there, the notice names that mark, and no other is tried.
- The loading order shows a pinned truck's mark, and not its pin's own position. Changing its lane or end starts from the pin's own position. A drag along the deck or a left or right arrow starts from the mark, and puts the pin on a mark. A short drag that falls back to the same mark pins the truck there, and doesn't free it.
- The search tries at most about 400 places for a truck from each end, so on a long deck it skips marks. That starts at about 100 m with marks every 0.25 m, and 400 m with marks every 1.00 m. Pins and halts may use any mark.
- The last plan stays on show during a search. It can't be steered meanwhile if the project's name, the list of trucks or the sections' positions have changed. Bring on looks for room in that plan, by the site's rules as they were for it.
- The same project always gives the same plan. Pinning or freeing a truck where it stands leaves the plan as it is, halts and all, until the next change or search. But if freeing it may let an unused pin be used, there's a new search. A plan that was kept before there were halts opens with the same trucks, places and order, and is staged afresh.
- Examples and Open don't ask if the project on show is an unchanged example or the same as the new one. A pin or Search again counts as a change.
- A truck can't be given a name that differs from another's only in its capitals or spaces.
- Bending is shown in whole kN·m, rounded toward zero. The share of a limit is rounded up.
- There's room for 8 spans of up to 150 m, 4 lanes, 12 trucks of up to 9 axles, and 12 sections. An example takes about a second to search, and the largest project about fifteen. It can take half a minute if every truck is pinned in every case, or minutes if it's full of pins that can't be used.

## Known limits

REVIEWS.md has the inputs for most of these.

- The page doesn't warn of trucks with no overhangs, as in a project that was saved before there were any. Their real bodies may overlap where the sheet parks them.
- There's no caution for going far past a target, unless a stage is steep.
- The search can narrowly miss a target that a pin would reach, as when it skips the best mark on a long deck.
- With marks, a truck often halts just before a stage that's steep anyway.
- Blanking a case's first target removes its pins without a word, even if the case serves another. Only Undo brings them back.
- Two sections can have the same name, and then case titles and rises don't tell them apart.
- Typing the very text that a position's field already shows, and pressing Enter, does nothing. It doesn't pin a free truck, or put a pin that's between marks on its mark.
- A half-typed position is dropped if a search takes its truck out of the case.
- Ctrl+Z in a field brings back its text, but the plan only follows when you leave the field. The Undo button acts at once.
- In a window of about 1,024 to 1,100 pixels, the drawing jumps as a search starts and ends, so a level drag that's under way can change lane. So can one that starts on the very top of a pin's head, which is in the lane above. A click does neither.
- Long names with no spaces aren't broken on paper, and can make the loading order wider than A4.
- The page can freeze for a few seconds at a time on the largest projects. Bring on takes up to two seconds to find that the longest deck has no room.

## The code

It's all in site/src.

| Folder | What it has |
|-|-|
| model | The project, the beam, the chalk marks, the sampled positions and the rules, with most of the claims. harms and overloads say what no plan may do, and steepness says what a rise is. |
| search | Simulated annealing for each target, the merging of load cases, and their halts and stages. Its claims are about which project a plan is for. |
| state | The saved project and its history, the running search, playback and gestures. |
| setup, views, drawing, sheet | The forms, the plan's screen, its SVG and the field sheet. |

In model, reference.tests is the second method and audit.tests is the audit. They, harms.stet, overloads.stet and steepness.stet repeat some of the model's definitions on purpose, so that one slip can't be in both. Don't merge them with it.

The page uses Stet's look, data_table, undo, uploads, icons, tabs, menus, dialog, toasts, notices, tooltips and shortcuts. It leaves out these parts:

- **sortable,** since the loading order is the search's to choose.
- **zoomable,** since a drag on the drawing moves a truck.
- **panes,** since the setup has a natural width, and goes below the plan on a phone.
- **data_table's cards** for the loading order on a phone, since a card for each of twenty halts would be too long. Its rows take two lines.
- **data_table's grid** for the setup, whose trucks have different numbers of axles. Those are forms.
