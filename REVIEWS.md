# Reviews

## 2027-01-09, after slack
**No bug found.**

### What I tried
All of it went through an optimized program that imports the package.
- 30,000 random screens with nested scrollers, clips, z, overlays, tap areas and a `slack` of 0 to 2, against
  a separate program that draws every scroll position. It checked required elements, hidden amounts, texts
  and controls, wrong taps, sizes and clipping. Each screen was also mirrored, transposed, captured at another
  scroll position, and run without its tap areas and its slack. Eight differed. Seven were mirrored screens,
  each with contents that scroll both ways (question 9). One passed two controls whose gap can be widened, but
  only to where their shared viewport can't show all of both.
- 3,000 test runs full of ties between devices, one capture 200,000 times, no captures, and ids that aren't ASCII.
- Lists of 20,000 rows: one over another, shuffled, in reverse z, with swipe actions, with 300-byte ids and with
  the largest gaps. Each took under 0.5 s. A table of 200,000 required amounts under a keyboard took 3 s.
- One shape is slow, but I doubt that a real capture has it. It's a list that's laid out at its full height in
  a page, and can also scroll by that height, with a required amount in each row and a mark of the page's over each row.
  500 rows take 0.3 s, 1,000 take 2.4 s and 2,000 take 19 s. With a range of one screen, 20,000 take 0.06 s.

### For the owner to decide
Each follows from a written rule, but could hurt a user. The phone is 320 by 568 at density 160 unless it says
otherwise. Rectangles are left, top, width and height, and elements are in drawing order.

Problems that get no finding:

1. **Should an amount that's cut off be reported?** The panel `card` (16, 100, 100, 40) clips the amount `sum`
   (24, 110, 160, 20), so its last 68 px never show. There's no finding unless `sum` is `required`. The same goes
   for one that runs off the display. Large text does just this, but clipped-away parts never count.
2. **Should a text or a control that's never visible be reported?** A fixed control (16, 300, 288, 48) under the
   middle of a full-screen list of opaque rows gets no finding. Nor does one that scrolls under a header and a
   keyboard that fill the display, or a 48 px control under two badges that are each 23 px wide. You've said
   that each cover is judged alone.
3. **Should a tap area that's under a toolbar count?** The control (100, 56, 16, 16) with the tap area
   (84, 24, 48, 48) passes under the panel (0, 0, 320, 56), though only 16 px of its height can be tapped.

Sound screens that get findings:

4. **Should slack apply to amounts?** This is the open question in NOTES.md. Give each row of the ticket's list of
   200 an amount that's as tall as the row. A `slack` of 1 still leaves 75 findings, such as "sum1 can't be
   scrolled clear (under row2)". They're `covered_amount`, and no longer say that it's only one pixel.
5. **Should rounding make a control small, or put it outside its parent?** At density 420, rows of 44 points are
   115 or 116 px tall, and 115 is small. So 200 such rows give 199 findings like "row0 and row1 are crowded (0 px
   apart)", with a `slack` of 1. And the control `row` (0, 100, 320, 56) with the child `toggle` (260, 100, 60, 57)
   gives "crowded (60 by 56 px overlap)". The ticket gives no slack to either.
6. **Is a control that's drawn after an overlay part of the page?** NOTES.md says that a menu's item 2 points from
   the page's Delete passes. It does only if the menu is drawn later. With the overlay `menu` and its control `item`
   at (16, 100, 200, 48), and then the risky `delete` (16, 150, 200, 48), there's "item is too close to risky
   control delete (2 px apart)". That suits a keyboard over a dialog, but not a menu that's a child of an earlier row.
7. **Should one pixel at a scroller's stop get slack?** The text (16, 481, 200, 20) is under the panel `sheet`
   (0, 500, 320, 300), in a full-screen group that scrolls 232 down. With a `slack` of 1 there's "sheet covers t
   (200 by 20 px overlap)", though it rests over just 1 px. With the text 1 px higher there's no finding.
   Likewise a long text whose last pixel stays under a 56 px bar is reported as a 56 px overlap.
8. **Should a hidden Delete be measured where it's pulled into view?** Two swipe-to-delete rows, each a scroller
   with a control (0, y, 320, 56) and a risky one (320, y, 80, 56), give five `risky_neighbor` findings. One is between
   the two Deletes, which needs both rows open at once. Each further row adds four.
9. **Should all four corners be stops?** A scroller's start is its top left and its end is its bottom right. So
   where a cover scrolls both ways, a right-to-left screen can get a different answer from its mirror image.

## 2027-01-09, a second look
**Two bugs found.** Both give a finding for a sound screen. The phone and the rectangles are written as above,
and "full" is (0, 0, 320, 568).

### Bugs
1. **A long text is called covered by a sheet that can stay below it.** The full group `page` scrolls 548 down, and
   holds the text `terms` (16, 16, 288, 1000). Then the full group `holder` scrolls 340 down, and holds the panel
   `sheet` (0, 508, 320, 400), of which 60 px show.
   - *Right answer:* no finding. With the sheet left as captured, the page scrolls until the text ends 40 px above
     it, so every line can be read. README.md gives `covered_text` as "some part of a text is always under the same
     box", and no part is. NOTES.md says that text may be read a part at a time, and that a scroller is tried as captured.
   - *What it did:* "s: sheet covers terms (288 by 400 px overlap) on phone at 100% text". If the sheet can't be
     pulled up, there's no finding. With the same 40 px to spare, each height of text from 509 to 1,499 px is reported,
     and none from 20 to 508. So large text can bring this up on a page that has a bottom sheet.
2. **A control that's inside its ancestor is called crowded because it could be scrolled partly out.** The control
   `card` (16, 100, 288, 120) holds the group `strip` (0, 160, 320, 48), which runs from edge to edge and scrolls
   200 right. That holds the control `chip` (24, 160, 80, 48).
   - *Right answer:* no finding. As captured, all of the chip shows and lies inside the card, which is no fault.
     README.md lets off "an overlap or a gap that scrolling can put right", and so does rule 5 of NOTES.md.
   - *What it did:* "s: card and chip are crowded (64 by 48 px overlap) on phone at 100% text". That's at a worse
     position than the captured one. There's no finding if `strip` only clips, or scrolls 8 px or less.

### What I tried
I looked above all for false findings, and at the evidence that a finding gives.
- 20,000 random screens, drawn at every scroll position by a separate program. No hidden text was missed. Each
  `covered_by` named only boxes that can be over the element, and enough of them to hide it. On 451 screens a text was
  called covered though no pixel of it is always under that box, and each time the box was in a separate scroller.
- The same screens scaled by 300, with each child wrapped in an empty group, and on top of up to 599 images. No answer
  changed. Turning `clips` into a scroller with no range changed three (question 12).
- 30,000 more, frozen at up to 150 of their scroll positions, for a reported pair that passes where both boxes
  show whole. There was none, so bug 2 needs a shape that random screens seldom have.
- `stet add` from a new project, slow/importer.sh, and calls from that project's own `stet test` with 20,000 rows
  or 2,000 captures. All worked. `stet add` took 100 s here, and README.md says up to a minute.
- A map, a pager, carousels, and tables with a frozen column or grid lines, at 20,000 pins or rows. Each took under 3 s.
- Two shapes are slow, but only at sizes that I doubt a capture has. One feed of tall posts over another, even on an
  overlay, takes 0.4 s at 2,000 posts each and about 50 s at 20,000. A table of 2,000 amounts that scrolls both
  ways takes 31 s under 400 small images in a scroller, and 2 s if they're fixed.

### For the owner to decide
These go on from the nine above. Each follows from a written rule.

10. **Should a pager count as able to rest between its pages?** A full group that scrolls 320 right holds the required,
    risky `send` (248, 496, 56, 56). A fixed control with the same frame is drawn over it. There's no finding, since
    half a swipe uncovers `send`, but a real pager snaps back. A caller has no way to say so.
11. **Should a tap area count if its frame has no pixels?** The control (16, 500, 288, 0) with the tap area
    (16, 500, 288, 48) is drawn after a risky `send` that has just that rectangle. There's no finding, though it takes all
    of `send`'s taps. With a frame that's 1 px tall it's a risky neighbor.
12. **Should a box be blamed for what else its scroller holds?** The amount `balance` (16, 60, 200, 40) comes first.
    A full group scrolls 200 down, and holds the panel `card` (0, 200, 320, 568) and the image `tip` (16, 50, 100, 140).
    Beside the finding for `tip`, there's "card covers balance (200 by 40 px overlap)", though the card rests 100 px
    below it and passes alone.
13. **Is a control still a neighbor when it's wholly hidden?** The control `pay` (16, 460, 288, 48) comes first. Then
    comes bug 1's sheet, which holds the risky `delete` (16, 852, 288, 48). There's "pay is too close to risky control
    delete (12 px apart)", though the sheet hides all of `pay` whenever any of `delete` shows.
