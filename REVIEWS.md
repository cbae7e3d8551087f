# Reviews

## 2027-01-09, at c4e3980

I found three bugs, all in pinning a truck from the loading order. None gives an unsafe plan or a wrong figure.

Unless an input says otherwise, there's one 20 m span with limits of 3,000 kN·m, one lane, entry from the left only, a spacing of 1 m, a step of 0.5 m and no marks. A roller is a single 100 kN axle with no overhangs, and a tipper is the first example's T1.

### Bugs, worst first

**1. Typing a position and then clicking Pin throws the position away.**
- Input: in the first example's loading order, type 42 over T2's 40.75. Without pressing Enter, click the button in that row, which says "Pin".
- Right: T2 is pinned at 42.00 m, as it is after Enter. README says that typing a position pins a truck there, and the button offered to pin it too.
- Seen: there's no pin, T2 is back at 40.75 m, and nothing says so. One Undo gives the pin at 42.00 m. It happened with the mouse held for 0 to 0.3 s.

**2. "Bring on" says that there's no room when there is.**
- Input: a 12 m span, two tippers, a sagging target of 200 at 6 m, and T1 pinned at 5.00 m. Click "Bring on T2".
- Right: T2 is pinned ahead of T1, from 14.45 m on, with its two rear axles on the deck. README lets a truck park with some axles off it. The page uses a pin for T2 at 15.00 m from a saved project, and with a target of 400 the search itself parks T2 at 14.50 m.
- Seen: "There's no room on the deck for T2", with marks or without. T2 has no row and isn't drawn, so there's no other control to pin it by.

**3. Typing the position that the field already showed is ignored.**
- Input: one roller, a sagging target of 500 at 10 m, a rise of 100% and marks every 0.50 m. Type 9.7 as its position and press Enter, so that the field shows 9.50. Type 9.50 over that and press Enter. Turn marks off.
- Right: it parks at 9.50 m, since a pin remembers the position that was given. That's where the pin goes if 9.5 is typed.
- Seen: it goes to 9.70 m. Likewise, typing 40.75 and Enter for the first example's T2 doesn't pin it.

### For the owner to decide

1. **Should there be a caution for a truck that parks over a span's limit, between checked sections, with no reading?** Take two 20 m spans, the second with a sagging limit of 365, two rollers, a hogging target of 350 at 20 m, and T1 pinned at 29.00 m. T1 stands there with 389 kN·m, which is 107%, until T2 has driven on. With a rise of 100%, a caution says so. With 200% the trucks park in the same places but share a stage, and the sheet says "100% of the sagging limit at 28.00 m" with no caution. It happened in 9 of 1,200 generated projects, at up to 109%. You've accepted this gap for a truck on its way, but this one has parked.
2. **Should blanking a target remove pins without a word?** Give the first example 0.50 m marks, pin T2 in "Case 2: Pier 1 + Main span", and blank Pier 1's target. The pin goes, though its case also served Main span. Only Undo brings it back, and not after a reload.
3. **Should two sections be allowed the same name?** In a blank project, add a truck and a section, move the section to 5 m, and add another. The page calls both "Span 1". Case titles and rises give only the name, so they can't be told apart.
4. **Should the search try every mark near its best place?** Take a 150 m span with limits of 9,000, one roller, 0.25 m marks, a rise of 200% and a sagging target of 3,749 at 75.25 m. It's "Not reached", at 99%, though a pin on the mark at 75.25 m reaches it.
5. **Should long names be broken on paper?** With a truck's and a section's names of 40 characters and no spaces, the loading order is 1,155 pixels wide in print styles, where A4 has about 700. I didn't print it.

### What I tried

All of it was on the released site in Chromium.

- **1,200 generated projects,** with spans from 2 m, long trucks, tiny targets, areas, pins, both ends and every choice of marks. A separate slope-deflection model worked each CSV out again: limits parked and on the way, spacing, areas, marks, predictions, rises, cautions and percentages all agreed. Every pin was used or reported, and pinning a truck where it stood and reloading changed nothing. No search failed.
- **Halts:** in about 680 more, none could be dropped and still leave a gentle stage, with no later one steeper. With marks, a truck often halts just before a stage that's steep anyway, as the ticket's rule has it.
- **Pinning every truck where it stands, and then searching again,** on 508 bridges with tight limits. No pin or reached target was lost.
- **The page:** drags at 1,400 and 390 pixels and off the drawing, arrow keys between searches, numbers in German and French, a formula and quotes as names, the same file twice, files that are empty or cut short, full storage, and two tabs.
- **Times:** the first example took under 2 s, and eight spans with 12 tippers and 12 targets 5 to 10 s. With 144 pins that can't be used it took 27 s, and the page froze for up to 2.5 s at a time.
