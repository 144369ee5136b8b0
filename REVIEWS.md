# Reviews

## 2027-01-09, after the Mix slider (0ef31a3)

**Tried.** The built page, in Chromium with a software GPU: mouse, touch and keys, windows from
320×568 to 1600×400, double clicks, the CSV, and losing the GPU, also partway through a save. About
1,700 random actions raised no error and changed no reading, and the ledger added up at all 72 looks,
up to 160 billion atoms. The casting alone: the ticket's cases 1 to 4 from 600 starts, 210 jumps
between mixes, and six-minute holds at five speeds and five mixes, straight and bent. No proved rule
was seen to fail. Nothing ran on a real GPU or phone.

Each bug's input was run on the page, in a test's tab. A seed is what `Seeds.next` returns.

### Bugs
1. **A fast, bent front can leave a smear of unrecorded stripes that's hundreds of columns long.**
   - **Input:** seed 7, in an 800×512 window. As the page opens, send the student home, set Speed to
     100 and Mix to 40, and hold the pointer at (795, 256). Pause after 6.15 s.
   - **Right:** a thin stripe may go unrecorded, but README.md settles that at a groove "for up to
     about ten columns". The spec has narrow stripes squeezed out, and the strip recording it.
   - **Seen:** stripe after stripe runs into a gray smear of neither solid. It's about 340 columns
     (34 µm) long, meets the front near lane 388, and is still growing. The caption says 109 stripes,
     and in the same run of the casting alone, 24 of them have no cell in the strip, so no test line
     could count them.
   - **How often:** in the casting alone, holding the middle of the front right back for 30 s at
     Speed 100 hid stripes along a track of over 100 columns for 6 of 20 seeds at Mix 40, 5 at Mix 60
     and none at Mix 50. At Mix 50, the longest track was 35 columns, at Speed 80.
2. **The ticket's cases 3 and 4 fail now and then,** narrowly, from 3 of 600 starts. Both inputs
   follow cases 1 to 4 as they're written, at Speed 53.
   - **Input:** seed 263977421, sending the student home after 8 s. **Right:** 30 s after Mix is set
     to 60, the share is from 61% to 66% (case 3). **Seen:** "Copper share 67%".
   - **Input:** seed 135964182, sending her home after 40 s. **Right:** from 60 s to 90 s after Mix
     is back at 50, no stripe forks or ends (case 4). **Seen:** one ends, and the caption goes from
     83 stripes and 349 endings to 81 and 350.

### For the owner to decide
- **A sideways swipe can lose the strip and the notebook.** README.md says that a reload loses both,
  and so does leaving the page, with no warning. In Chromium at 390×800 with touch, a swipe to the
  right that began on the notebook's table or on the word "Mix" went Back. After Forward, both of the
  notebook's readings were gone. A swipe on the strip or on the slider itself is safe.
- **Phones smaller than 390×800 have little room for the notebook.** With three readings, the table
  is 47 px high at 360×640, headings included, and shows no reading at 320×568. At 568×320, the
  notebook covers the copper share and the map's front end.
- **A picture that's being saved when the GPU is lost never arrives,** as README.md says, and the page
  doesn't say so. Saving again works.

## 2027-01-09, a second look (ee9b564)

**Tried,** mostly where the review above didn't look. The built page, in Chromium with a software GPU:
keys with the focus on the sliders, tabs, table and "How it works"; other mouse buttons; moving the
view or turning a phone partway through a line; three fingers; high contrast; a full strip's oldest
column and saved picture; and the heap over 200 s at Speed 100, which stayed near 30 MB. The casting
alone: the student left to herself for five minutes from 400 seeds, a hand at each wall and one that
jumps, steady pulls at 13 speeds, which all settled, and the measuring ticket's case 1 from 100 starts,
whose slopes were from −0.3 to −0.5. Nothing raised an error, and no proved rule was seen to fail.
Nothing ran on a real GPU or phone.

### Bugs
No new kind was found, but the first one above reaches farther than it says.

1. **The smear of unrecorded stripes also comes at Mix 50, on a page that nobody has touched.**
   - **Input:** seed 125, in a 1280×720 window. Open the page, and pause after 19 s.
   - **Right:** README.md settles that unrecorded stripes leave a groove "for up to about ten columns".
   - **Seen:** stripe after stripe runs into a ragged seam that's about 200 columns (20 µm) long, from
     near lane 370 to lane 415. In the same run of the casting alone, 19 of the front's 102 stripes
     have no cell in the strip at 15.7 s.
   - **How often:** in the casting alone, the student's first five minutes hid four or more stripes at
     a time for over 100 columns on end, for 11 of 200 widely spread seeds. The longest was 190
     columns, from seed 315010014.

### For the owner to decide
- **That bug sets two of the owner's rules against each other.** The ticket says that at 50% the casting
  is exactly what it was, and that casting has the smear. So either it may change, or "about ten
  columns" has to.
- **The experiment in "How it works" goes wrong if it's followed as written.** It says to hold one speed
  until the stripes settle, but not to send the student home, and she takes Speed back after 20 s. With
  seed 7, drag Speed to 0, wait 120 s, and press R and T. That read 1.42 µm at 3.72 µm/s, and with her
  at home, 2.28 µm at 0.94 µm/s. While she's only waiting, her button is off and the caption is the same
  as when she's at home. Pressing the button then calls her back, and she changes Speed at once.
- **A line's start slides over the strip if the view moves during the drag.** At 1280×720, press at
  (700, 200), drag to (700, 500), scroll sideways by 200 px, and let go. The whole line is laid 14 µm
  from the place that was pressed. Zooming during a drag moves its start too. The reading is of the line
  as it's drawn, but a line can't be drawn out past the window by scrolling.
- **In a light high-contrast theme, the plot has no axes to be seen.** With Chromium's forced colors on,
  its grid, numbers and units are white on white, and the points float on a blank panel.
