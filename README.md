# Bridge Load Test Positions

To test a bridge, an engineer parks weighed trucks on it and measures how it responds. This web page works out where to park them on a beam bridge. It looks for a few gradual stages that reach your target bending at each instrumented section, without exceeding your limits. The result is a draft field sheet, for the engineer in charge to check.

The page has no server, and keeps your project in the browser. It's written in Stet, whose pages are experimental, and has only been tried in Chromium.

## Making a field sheet

```
stet run --watch    # serves the page at http://127.0.0.1:8080
stet test           # runs the tests
stet prove          # proves the claims
stet release        # writes the site to site/dist
```

A plan is made of **load cases.** Each starts from an empty deck and serves one or more targets. Its trucks drive on one at a time, and a **stage** ends with a pause for readings. A truck may **halt** for a reading on its way, so that no stage is steeper than the **rise** that you prefer. You steer the plan by giving a truck a **pin,** which holds it in a place of your choice.

This example loads the middle of one span with two trucks.

1. Open the page, click **Examples,** and choose **Blank project.** The Bridge tab has one span of 20.00 m, with sagging and hogging limits of 2,500 kN·m.
2. On the **Trucks** tab, click **Add a truck** twice. T1 and T2 each weigh 260.0 kN. You can change their axles and overhangs here.
3. On the **Targets** tab, click **Add a section.** It's called Span 1, is at 10.00 m, and has a sagging target of 1,750 kN·m. The page searches after every change, and now says "3 stages in 1 load case". The target's card has 100%, "1,750 of 1,750 kN·m sagging" and "Reached at stage 1.3".
4. The first halt is at 8.68 m, which is awkward to measure out. So go to the **Site** tab, leave its two lanes and its rise of 40%, and set **Chalk marks every** to 0.50 m. The card now has "1,757 of 1,750 kN·m sagging".
5. In the loading order, type 14 in T1's **Front axle** field and press Enter. T1's button says "Pinned", the search parks T2 at 11.50 m, and the card has 101% and "1,774 of 1,750 kN·m sagging".
6. Click **Field sheet,** and then **Print** or **Download CSV.**

The sheet predicts 675, 1,099 and 1,774 kN·m at the three stages, and says that the last uses "71% of the sagging limit at 10.00 m". These are the first eight columns of its loading order:

| Stage | Truck | From | Lane | Front axle (m) | Last axle (m) | Then | Steepest rise |
|-|-|-|-|-|-|-|-|
| Start | | | | | | Take a zero reading | |
| 1.1 | T1 | left | 1 | 8.50 | 3.35 | Halt for readings | 39% at Span 1 |
| 1.2 | T1 | left | 1 | 14.00 | 8.85 | Take readings | 25% at Span 1 |
| 1.3 | T2 | right | 2 | 11.50 | 16.65 | Take readings | 39% at Span 1 |
| End | | | | | | Back out T2, T1, and read the empty deck | |

Back on the plan, you can step through the stages, play a case, or slide through its drives. **Block off an area** keeps trucks out of a part of the deck, and **Search again** tries other arrangements around your pins. **Save** and **Open** keep a project in a file.

## What's proved, and what's only tested

The search only proposes. A load case gets into the plan only if it passes a check, and the proofs are about the plans that do. [The rules](#the-rules) define the terms that are used here.

### Proved, for every project

- **No limit is exceeded at a checked section,** when trucks park or halt, or at any sampled position as one drives on.
- **Every axle of every truck counts toward the bending,** with its own weight and at its own place.
- **Trucks keep their spacing,** parked or anywhere on their way.
- **A truck appears at most once in a stage.** It's one of yours, in a lane that exists, and comes from an end that's open.
- **No part of a truck parks or halts in a blocked area,** or enters one that's closed.
- **With chalk marks on, no truck stops between them.** Finding a pin's mark is proved too, but that the truck parks there is only tested.
- **Each stage brings on more trucks or moves one forward,** and a case ends with all its trucks in their final places. Only the truck that came on last can be at a halt, and none halts more often than is allowed.
- **The loading order has the position of every reading.** Its order, and the rows for trucks that park with no reading, are only tested.
- **No stage's rise is understated, and a steep stage gets its caution.** That a rise isn't overstated, and names the right section, is only tested.
- **A peak at a corner of the bending diagram gets its caution,** for at least that percentage. That the corners are at every axle and support, that no other place is worse, and that a caution isn't overstated or needless, are only tested.
- **A target's percentage, and the stage that's named as reaching it, are just as [Targets](#targets) says.** A stage is named just when the target is reached.
- **The share of a limit is rounded up,** so it's over 100% just when the limit is exceeded. Finding where a stage comes nearest to a limit is only tested.
- **Bring on finds a place with room if there is one, and none is nearer.** That's for the rules of room as the code states them. How ties go, and that the page asks with the right trucks and section, are only tested.
- **A plan is checked against the project that was searched,** or the one that it was saved with.
- **The check refuses only what breaks a rule,** as the code states the rules. That they're no stricter than the ones below is only tested.

Nothing is promised between checked sections, or between sampled positions. Nor is it proved that the search or the model always finishes without an error.

### Checked as the page runs

- Each load case is checked as it's added to a plan, with its halts and the order of its stages. If one were refused, the search would stop with an error and not show it.
- A plan that's kept with a project is checked again whenever it's read. If it fails, there's a new search.

### Only tested

- **The beam model.** The proofs take as given the bending that one load causes at a section. It's compared with textbook results, and with a second method on generated beams, for trucks of one to nine axles all the way across.
- **How good a plan is.** An empty plan keeps every rule, so it's only tested that the search reaches targets, keeps pins or reports them, and uses few and gentle stages. On small cases it's compared with trying every arrangement.
- **Where trucks halt.** The tests check that they keep the rise wherever they can, that no halt is needless, that they go to the right marks, and which cases are left out.
- **What you see.** The proofs are about the plan. It's only tested that the page searches the project that you entered, and that the drawings, slider, tables, cautions and field sheet give that plan, on the screen, on paper and as CSV.
- **What you do.** Clicks, taps, drags and the pin button are tested in Chromium, with a mouse and with emulated touch. It's also tested that Examples and Open ask before replacing your work, and that each number field takes just what it says.

An **audit** works out whole plans' limits, spacing, marks, rises, halts and percentages again, an axle at a time and by the second method. It's run on the examples' plans, on those of generated projects, and on the trucks as a crew would park them from the field sheet's text, each with marks and without. Peaks, and the place that's nearest to a limit, are compared with the second method too.

## The rules

### The bridge and its limits

- The deck is one elastic beam on rigid supports, with a stiffness for each span, and every lane loads it in full. There's no dead load, impact, skew or sharing between girders, so targets and limits are for the bending that the trucks add.
- The **checked sections** are your own and every tenth point of every span. Each has the tightest of the limits that you entered for that place. So a section's own limit can tighten its span's but not loosen it, and a pier has the tighter of its two spans' limits.
- A drive's **sampled positions** are at every step that you set, from the abutment on, and wherever one of the truck's axles stands on a checked section.
- Units are metres and kN. Each truck's bending is rounded to a whole N·m before it's added up and compared with a limit. Bending is shown in whole kN·m, rounded toward zero.

### Trucks and blocked areas

- Trucks drive on forward in one lane and never overtake. They back out in the reverse order, which retraces the positions that were checked.
- A truck's **body** runs from its nose to its tail, by overhangs of 0 to 10 m. Spacing and blocked areas go by bodies. Two bodies in a lane may be exactly the minimum spacing apart, but one that touches an area's edge is in that area.
- Bending and positions go by axles. A truck may park with some axles off the deck, but a nose or a tail alone doesn't put it on.
- A body is drawn at its entered length, unless that's under 18 pixels. It then gets a longer tail.
- A truck can't be given a name that differs from another's only in its capitals or spaces.

### Targets

- A target's percentage is that of the plan's best reading, at your section and in its sense, rounded down. The bending on its card, and the stage that a click on the card shows, are that reading's too.
- A target is reached at the first reading of the whole test that has all of it, and exactly the target counts. If a later reading has more, the card, the sheet and the CSV name both, as in "Reached at stage 1.4, best at stage 1.10".
- Only the limits bound how far a plan goes past a target. If blocked areas leave no gentler way, a small target may be reached at 400%.

### The search

- The search puts reaching targets first, and then looks for gentle stages and few of them, counting halts. It would rather load steeply, or go well past a target, than miss it.
- It's randomized and may miss the best plan, so a target that isn't reached may still be reachable. But the same project always gives the same plan.
- A case is left out if earlier cases reach all its targets, and each of those joins the first case that reaches it. A case is never left out if it has pins, even ones that can't be used, or if it's in a kept plan.
- While the plan's project differs from the one that you've entered, the page says "Searching…" and withholds the field sheet. The last plan stays on show, and can be steered unless the project's name, the list of trucks or the sections' positions have changed.

### The rise

- The rise is a preference, and not a limit. It applies to every section with a target, in the target's sense, through the whole test. Exactly your rise is allowed, and a stage that goes further is **steep.**
- A section's **level read** is the most that it had at any earlier reading, in any case, and starts at 0. A stage's rise there is the most that it has in the stage, at the reading or at any sampled position, less the level read, as a percentage of the target.
- Each reading gives its stage's steepest rise, rounded up and never below 0%.

### Halts and stages

- A truck may halt wherever it could park, and then goes on forward in its lane. Each halt ends a stage, and counts toward targets like any other. The next truck starts once this one is in its final place.
- A truck halts only to keep the rise. It doesn't halt just to reach a target that it passes, or just to save a stage. So three trucks of 30% take three stages with a rise of 50%, and not two.
- In each stage a truck goes to the furthest centimetre or mark that the rise allows, or to the next one if none does. Where a blocked area forces a steep stage, it halts at the last place before the area and the first after it.
- It also halts where a section has the most, even in an earlier case, if that reading keeps a later stage gentle. That's at a sampled position, or at a mark if there are marks.
- A truck halts at most 20 times in a case, and then goes on to its final place. So if a target is so small that a single centimetre or mark is steep, a truck halts at each one until it runs out of halts.
- A truck is always read in its final place if its case's target would otherwise get less, as when a counterweight follows it.

### Chalk marks

- **Chalk marks every,** on the Site tab, is Off, 0.25 m, 0.50 m or 1.00 m. It's saved with the project, and changing it is a change like any other. It's Off in the examples and a blank project.
- Marks are whole multiples of that distance from the left abutment, whichever end a truck comes from. They go on past both ends of the deck.
- A truck's front axle parks and halts on marks, or on any centimetre if they're off. Every prediction, rise and percentage is for those positions.
- The search chooses among the marks for free trucks. It tries at most about 400 places for a truck from each end, so on a long deck it skips some. That starts at about 100 m with marks every 0.25 m, and 400 m with marks every 1.00 m. Pins and halts may use any mark.

### Cautions

Both kinds appear on the plan, the sheet and the CSV.

- A steep stage has a caution, which names the section.
- A span's limit can be exceeded at a **peak** between checked sections. If it is when a truck halts or parks, with a reading or without, that stage has one caution, for its worst peak. A truck that parks belongs to the stage in which it gets there, so the next stage doesn't repeat its caution. A truck on its way gets none.

### Pins

**A pin holds a truck's final place in one load case.**

- You pin a truck by dragging it, moving it with the arrow keys or typing its position, or by a click where it stands. A truck that you're dragging or have just moved is drawn before it's checked, and is labelled so.
- Pinned trucks halt too. A halt can't be typed or dragged, and clicking a halted truck pins or frees its final place.
- Pinning or freeing a truck where it stands leaves the plan as it is, halts and all. That **kept plan** lasts until the next change or search. Trucks only move if a search was already under way, or if freeing that one may let an unused pin be used, which starts a new search.
- A pin is removed with its truck or with its case's first target, even if the target is only left blank.

**A pin that would break a rule isn't used,** and is reported with the reason.

- Of two pins that clash, the older is kept.
- Of pins that overload the deck between them, as many of the oldest are kept as the search can use together, in any order and with free trucks to balance them.

**With chalk marks on, a pinned truck parks at the mark nearest its pin.**

- Halfway between two marks, it takes the one that it comes to first. If the pin can't be used at its mark, the notice names that mark, and no other is tried.
- The loading order shows the mark. But the pin remembers the position that you gave it, and the truck goes back there when you turn marks off. Changing its lane or end starts from that position too.
- A drag along the deck, or a left or right arrow, starts from the mark and puts the pin on a mark, even if a short drag falls back to the same one. An arrow moves it by one mark, or four with Shift.

**A press is a click or a drag,** by mouse or by touch.

- A press on a truck that stays within 6 screen pixels of where it began is a click, which pins or frees the truck in its place and lane.
- Once it has gone further it's a drag, measured from where it began. A drag never frees a truck. If it comes back to its start, it pins a free truck there and leaves a pinned one as it was.
- A row's button does what it showed when you pressed it, however long you hold it, and even if a search moves the row meanwhile. "Pin" leaves the truck pinned, at the position that you've just typed if there is one, and "Pinned" frees it. So does a click on the truck. A press that slides off the button doesn't count, though what you typed does.

**Bring on pins a spare truck at the nearest place with room.**

- There's room wherever the spacing, blocked areas and open ends let it park beside the case's other trucks, pinned or free, even with some axles off the deck. Limits are judged afterwards, as for any pin.
- It takes the centimetre or mark that puts its front axle nearest the case's first section. Ties go to the left, then to the first lane, and then to the left end.
- During a search it looks for room in the plan on show, by the site's rules as they were for that plan.

### The field sheet

- The loading order lists every halt and final place, in order. On the sheet and the CSV, each case begins with a zero reading, and ends with backing out and reading the empty deck. These aren't stages.
- The sheet and the CSV say how far apart the marks are, unless they're off.
- The CSV writes "Stage 1.10", which a spreadsheet can't read as a number. It has a case's predictions in one table, where the screen and the sheet divide them to fit.

### Projects

- There's room for 8 spans of up to 150 m, 4 lanes, 12 trucks of up to 9 axles, and 12 sections. An example takes about a second to search, and the largest project about fifteen. It can take half a minute if every truck is pinned in every case, or minutes if it's full of pins that can't be used.
- A number that's typed or read from a file is refused if it's out of range. A field then says what it takes, as its tooltip does.
- The browser keeps one project. Before Examples or Open replaces it, the page asks whether to save it to a file first, go on without saving, or cancel. Undo brings it back until you reload.
- The page doesn't ask if the project on show is an unchanged example, or is the same as the new one. A pin or Search again counts as a change.

### Old saved projects

- A project that was saved before there were overhangs opens with overhangs of 0 and its own spacing, so enter them before you rely on its plan.
- A plan that was kept before there were halts opens with the same trucks, places and order, and is staged afresh.
- A project that was saved before there were chalk marks opens with them off.

## Known limits

- The page doesn't warn of trucks with no overhangs, as in an old project. Their real bodies may overlap where the sheet parks them.
- There's no caution for going far past a target, unless a stage is steep.
- The search can narrowly miss a target that a pin would reach, as when it skips the best mark on a long deck.
- With marks, a truck often halts just before a stage that's steep anyway.
- Blanking a case's first target removes its pins without a word, even if the case serves another. Only Undo brings them back.
- Two sections can have the same name, and then case titles and rises don't tell them apart.
- Typing the very text that a position's field already shows, and pressing Enter, does nothing. It doesn't pin a free truck, or put a pin that's between marks on its mark.
- A half-typed position is dropped if a search takes its truck out of the case.
- Ctrl+Z in a field brings back its text, but the plan only follows when you leave the field. The Undo button acts at once.
- In a window of about 1,024 to 1,100 pixels, the drawing jumps as a search starts and ends, so a level drag that's under way can change lane. So can one that starts on the very top of a pin's head, which is in the lane above. A click does neither.
- Long names with no spaces aren't broken on paper, and can make the loading order wider than A4.
- The page can freeze for a few seconds at a time on the largest projects. Bring on takes up to two seconds to find that the longest deck has no room.

## The code

It's all in site/src.

| Folder | What it has |
|-|-|
| model | The project, the beam, the marks, the sampled positions and the rules, with most of the claims. pinning, moving and room say where a pin, a drag and Bring on put a truck, and review measures each stage. |
| search | Simulated annealing for each target, the merging of load cases, and their stages. Its claims are about which project a plan is for. |
| state | The saved project and its history, the running search and playback. press follows a press on a truck or its button, blocking follows an area's drag, and pins changes the pins. |
| setup, views, drawing, sheet | The forms, the plan's screen, its SVG and the field sheet. |
| testing | The projects and helpers that tests share. |

A feature's tests stand beside the file that provides it, even if they open the whole page. So clicks and drags are in state/press.tests, old projects in state/workspace.tests, cautions in views/notices.tests, halts in search/halts.tests, and bodies in model/placement.tests. app.tests follows the example above.

In model, harms.stet and overloads.stet say what no plan may do, steepness.stet says what a rise is, reference.tests is the second method, and audit.tests is the audit. They repeat some of the model's definitions on purpose, so that one slip can't be in both, as does `marks_by_walking` in search/staging.tests. Don't merge them with the code that they check.

The page uses Stet's look, data_table, undo, uploads, icons, tabs, menus, dialog, toasts, notices, tooltips and shortcuts. It leaves out these parts:

- It has no **sortable,** since the loading order is the search's to choose.
- It has no **zoomable,** since a drag on the drawing moves a truck.
- It has no **panes,** since the setup has a natural width, and goes below the plan on a phone.
- The loading order doesn't use **data_table's cards** on a phone, since a card for each of twenty halts would be too long. Its rows take two lines.
- The setup uses forms and not **data_table's grid,** since trucks have different numbers of axles.
