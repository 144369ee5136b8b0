# Reviews

## 2027-01-09, after the Mix slider (0ef31a3)

**Tried.** The built page, in Chromium with a software GPU: mouse, touch and keys, windows from
320×568 to 1600×400, double clicks, the CSV, and losing the GPU, also partway through a save. About
1,700 random actions raised no error and changed no reading, and the ledger added up at all 72 looks,
up to 160 billion atoms. The casting alone: the ticket's cases 1 to 4 from 600 starts, 210 jumps
between mixes, and six-minute holds at five speeds and five mixes, straight and bent. No proved rule
was seen to fail. Nothing ran on a real GPU or phone.

Each bug's input was run on the page, in a test's tab. A seed is what `Seeds.next` returns.

### Bugs
1. **A fast, bent front can leave a smear of unrecorded stripes that's hundreds of columns long.**
   - **Input:** seed 7, in an 800×512 window. As the page opens, send the student home, set Speed to
     100 and Mix to 40, and hold the pointer at (795, 256). Pause after 6.15 s.
   - **Right:** a thin stripe may go unrecorded, but README.md settles that at a groove "for up to
     about ten columns". The spec has narrow stripes squeezed out, and the strip recording it.
   - **Seen:** stripe after stripe runs into a gray smear of neither solid. It's about 340 columns
     (34 µm) long, meets the front near lane 388, and is still growing. The caption says 109 stripes,
     and in the same run of the casting alone, 24 of them have no cell in the strip, so no test line
     could count them.
   - **How often:** in the casting alone, holding the middle of the front right back for 30 s at
     Speed 100 hid stripes along a track of over 100 columns for 6 of 20 seeds at Mix 40, 5 at Mix 60
     and none at Mix 50. At Mix 50, the longest track was 35 columns, at Speed 80.
2. **The ticket's cases 3 and 4 fail now and then,** narrowly, from 3 of 600 starts. Both inputs
   follow cases 1 to 4 as they're written, at Speed 53.
   - **Input:** seed 263977421, sending the student home after 8 s. **Right:** 30 s after Mix is set
     to 60, the share is from 61% to 66% (case 3). **Seen:** "Copper share 67%".
   - **Input:** seed 135964182, sending her home after 40 s. **Right:** from 60 s to 90 s after Mix
     is back at 50, no stripe forks or ends (case 4). **Seen:** one ends, and the caption goes from
     83 stripes and 349 endings to 81 and 350.

### For the owner to decide
- **A sideways swipe can lose the strip and the notebook.** README.md says that a reload loses both,
  and so does leaving the page, with no warning. In Chromium at 390×800 with touch, a swipe to the
  right that began on the notebook's table or on the word "Mix" went Back. After Forward, both of the
  notebook's readings were gone. A swipe on the strip or on the slider itself is safe.
- **Phones smaller than 390×800 have little room for the notebook.** With three readings, the table
  is 47 px high at 360×640, headings included, and shows no reading at 320×568. At 568×320, the
  notebook covers the copper share and the map's front end.
- **A picture that's being saved when the GPU is lost never arrives,** as README.md says, and the page
  doesn't say so. Saving again works.
