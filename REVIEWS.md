# Reviews

## 2027-01-09, at c4e3980

I found three bugs, all in pinning a truck from the loading order. None gives an unsafe plan or a wrong figure.

Unless an input says otherwise, there's one 20 m span with limits of 3,000 kN·m, one lane, entry from the left only, a spacing of 1 m, a step of 0.5 m and no marks. A roller is a single 100 kN axle with no overhangs, and a tipper is the first example's T1.

### Bugs, worst first

**1. Typing a position and then clicking Pin throws the position away.**
- Input: in the first example's loading order, type 42 over T2's 40.75. Without pressing Enter, click the button in that row, which says "Pin".
- Right: T2 is pinned at 42.00 m, as it is after Enter. README says that typing a position pins a truck there, and the button offered to pin it too.
- Seen: there's no pin, T2 is back at 40.75 m, and nothing says so. One Undo gives the pin at 42.00 m. It happened with the mouse held for 0 to 0.3 s.

**2. "Bring on" says that there's no room when there is.**
- Input: a 12 m span, two tippers, a sagging target of 200 at 6 m, and T1 pinned at 5.00 m. Click "Bring on T2".
- Right: T2 is pinned ahead of T1, from 14.45 m on, with its two rear axles on the deck. README lets a truck park with some axles off it. The page uses a pin for T2 at 15.00 m from a saved project, and with a target of 400 the search itself parks T2 at 14.50 m.
- Seen: "There's no room on the deck for T2", with marks or without. T2 has no row and isn't drawn, so there's no other control to pin it by.

**3. Typing the position that the field already showed is ignored.**
- Input: one roller, a sagging target of 500 at 10 m, a rise of 100% and marks every 0.50 m. Type 9.7 as its position and press Enter, so that the field shows 9.50. Type 9.50 over that and press Enter. Turn marks off.
- Right: it parks at 9.50 m, since a pin remembers the position that was given. That's where the pin goes if 9.5 is typed.
- Seen: it goes to 9.70 m. Likewise, typing 40.75 and Enter for the first example's T2 doesn't pin it.

### For the owner to decide

1. **Should there be a caution for a truck that parks over a span's limit, between checked sections, with no reading?** Take two 20 m spans, the second with a sagging limit of 365, two rollers, a hogging target of 350 at 20 m, and T1 pinned at 29.00 m. T1 stands there with 389 kN·m, which is 107%, until T2 has driven on. With a rise of 100%, a caution says so. With 200% the trucks park in the same places but share a stage, and the sheet says "100% of the sagging limit at 28.00 m" with no caution. It happened in 9 of 1,200 generated projects, at up to 109%. You've accepted this gap for a truck on its way, but this one has parked.
2. **Should blanking a target remove pins without a word?** Give the first example 0.50 m marks, pin T2 in "Case 2: Pier 1 + Main span", and blank Pier 1's target. The pin goes, though its case also served Main span. Only Undo brings it back, and not after a reload.
3. **Should two sections be allowed the same name?** In a blank project, add a truck and a section, move the section to 5 m, and add another. The page calls both "Span 1". Case titles and rises give only the name, so they can't be told apart.
4. **Should the search try every mark near its best place?** Take a 150 m span with limits of 9,000, one roller, 0.25 m marks, a rise of 200% and a sagging target of 3,749 at 75.25 m. It's "Not reached", at 99%, though a pin on the mark at 75.25 m reaches it.
5. **Should long names be broken on paper?** With a truck's and a section's names of 40 characters and no spaces, the loading order is 1,155 pixels wide in print styles, where A4 has about 700. I didn't print it.

### What I tried

All of it was on the released site in Chromium.

- **1,200 generated projects,** with spans from 2 m, long trucks, tiny targets, areas, pins, both ends and every choice of marks. A separate slope-deflection model worked each CSV out again: limits parked and on the way, spacing, areas, marks, predictions, rises, cautions and percentages all agreed. Every pin was used or reported, and pinning a truck where it stood and reloading changed nothing. No search failed.
- **Halts:** in about 680 more, none could be dropped and still leave a gentle stage, with no later one steeper. With marks, a truck often halts just before a stage that's steep anyway, as the ticket's rule has it.
- **Pinning every truck where it stands, and then searching again,** on 508 bridges with tight limits. No pin or reached target was lost.
- **The page:** drags at 1,400 and 390 pixels and off the drawing, arrow keys between searches, numbers in German and French, a formula and quotes as names, the same file twice, files that are empty or cut short, full storage, and two tabs.
- **Times:** the first example took under 2 s, and eight spans with 12 tippers and 12 targets 5 to 10 s. With 144 pins that can't be used it took 27 s, and the page froze for up to 2.5 s at a time.

## 2027-01-09, at c5834e5

This review looked where the one above didn't: touch, paper, and input that overlaps a search. I found three more bugs, all in clicking or dragging a truck on the drawing. Each pins a truck somewhere that wasn't meant, and Undo takes it back. None gives an unsafe plan or a wrong figure. The three bugs above are still open.

Each bug's input starts from the first example, unchanged. There T2 parks at 40.75 m in lane 2, in a plan of 6 stages in 2 cases.

### Bugs, worst first

**1. A tap that wobbles by a pixel moves the truck, and rearranges the plan.**
- Input: on a touch screen 390 pixels wide, tap T2, with the finger sliding 1 pixel to the right before it lifts. The browser counts that as a click. I used Chromium's emulated touch, and not a phone.
- Right: T2 is pinned at 40.75 m and nothing else moves, as with a perfectly still tap. README says that a click pins a truck where it stands, and that this leaves the plan as it is.
- Seen: T2 is pinned at 41.00 m, and a new search changes the place or the lane of all five other trucks. Half a pixel is enough. With 3 pixels it's pinned at 41.50 m, and the plan has 7 stages in 3 cases. The same tap on a pinned T2 moves its pin to 41.00 m and doesn't free it. With a mouse at 1,400 pixels wide, it takes 2 pixels.

**2. A level drag changes lane if a search ends during it.**
- Input: in a window of 1,024 by 768, drag T2 by its middle 10 pixels to the right, and let go. While the page says "Searching…", take it by its middle again. Drag it 10 more to the right, with no movement up or down, and let go after the search has ended.
- Right: it's pinned at 43.75 m in lane 2, since it was only dragged along the deck.
- Seen: it's pinned at 43.75 m in lane 1. The drawing jumps up by 26 pixels when a search starts, and back down when it ends. It jumps by 5 at 1,100 pixels wide, and not at all at 1,280.

**3. Clicking the top of a pin's head moves the truck to the next lane.**
- Input: at 1,400 pixels wide, click T2 to pin it. Then, with the mouse still, click in the top 2 pixels of the pin's round head, which is 8 pixels tall.
- Right: T2 is freed and the plan stays, as happens lower on the head. A click frees a pinned truck.
- Seen: T2 is pinned at 40.75 m in lane 1, and a new search gives 7 stages. T4 changes lane in the same way.

### For the owner to decide

1. **Should the page warn when tippers have no overhangs?** README says to enter them in a project that was saved before there were any, but the page doesn't. Open such a file with one 20 m lane, two tippers, a spacing of 3 m and a sagging target of 1,600 at 10 m. With entry from the left and a rise of 200%, the sheet leaves 3.10 m between T1's last axle and T2's first. A 1.80 m tail and a 1.50 m nose would overlap. The only sign is 0.00 for each overhang.
2. **Should going far past a target get a caution?** Take a 20 m span with limits of 3,000, two lanes, entry from the left, two tippers and a rise of 40%. With sagging targets of 1,800 at 10 m and 500 at 5 m, the second is "272%. Reached", with no caution. README says that only the limits bound this.
3. **Should Ctrl+Z in a field undo the change at once?** In the first example, type 4000 over span 1's sagging limit of 3100, press Enter, and then Ctrl+Z. The field shows 3100, but the plan and the sheet keep 4,000 until you leave the field. The Undo button acts at once.

### What I tried

All of it was on the released site in Chromium.

- **258 runs of up to ten random actions,** by mouse and keyboard, often during a search: fields, lists, drags, pins, areas, Play, Undo and Redo. After each run, the form, cards, tables and drawings were the same as after a reload, and there was no error.
- **Printing to A4 as a PDF,** in light and dark, and with names that have words of up to 20 characters. Nothing was cut off on the pages that I looked at.
- **Targets that are known to be reachable:** on 381 generated bridges with areas and tight limits, I asked for 40% to 97% of what an earlier search had reached, often beside a second target. One was missed, at 99%.
- **Times with small rises, marks and areas:** 187 projects of up to 8 spans, 12 trucks and 12 targets all finished. The slowest took 23 s on a busy machine, and the page never froze for over a second.
- **Typing:** a position while a search ends, refused numbers and names, and numbers in five more languages. No number was misread. A half-typed position is dropped if the search takes its truck out of the case.
- **The rest:** dragging and blocking by touch, Escape during a drag, widths down to 320 pixels, and a saved project that's cut short.
