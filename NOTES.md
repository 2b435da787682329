# Notes

## Rules that must always hold
1. Every overlap and gap is the number of pixels that I'd get by a plain calculation, and no close pair is missed.
2. A child that lies inside its own parent is never reported against that parent.
3. A part of a box that's clipped away never covers, is covered or crowds anything.
4. A required control that no scrolling can uncover is always reported.
5. An overlap or a tight gap that I can scroll my way out of isn't reported. The rules below say which scroll positions are tried.
6. Each problem is reported once, with the smallest device that shows it, whatever order I pass the screens in.
7. An amount that's partly hidden at every scroll position, by anything but overlays and its own contents, is always reported.
8. An amount that's captured whole with nothing over it is never called covered.
9. Giving a control a tap area never changes what's reported as covered or unreachable.
10. It never takes away a risky neighbor, and never makes a control too small.
11. No two tap areas that are at fault are missed, however far apart their frames are, and their pixels equal a plain calculation.
12. With a `slack` of 0, no overlap passes as rounding, and every answer is what the other rules give.
13. A pair that's reported with a `slack` of 0 is still reported, with the same pixels, if its overlap is more than `slack` both ways.
14. Slack never excuses a control from a gap that it needs.
15. A text is never called covered if its own scrollers can bring each part of it that can show into view with nothing over it, while the other scrollers stay as captured.
16. A control that's captured whole, with its frame inside its ancestor's, is never in a pair with that ancestor. If it's on that ancestor's own dialog, it can still be named as what makes a required ancestor unreachable.
17. `slack` never changes a `covered_amount` finding.

## Other rules
- Only what no scroll position shows is clipped away, so what's below the fold counts if scrolling can show it.
- All of a required element has to be uncovered, at one scroll position. So one that's always cut off by a pixel is reported, and so is one behind a dialog. Here alone a clipped part matters.
- To uncover a required element, only the scrollers that hold it are moved. The rest stay where they were captured.
- Any drawn box above a required element covers it, even an overlay or a badge, unless it's the element's own descendant.
- A descendant overlay that sticks out of a required element after clipping covers it, and so does what's on that overlay. A scroller between the two stays where it was captured, and clips the overlay there.
- Otherwise a descendant never covers its ancestor, even where it sticks out. But a control that isn't inside its ancestor control can crowd it.
- A control is inside its ancestor if its frame lies within the ancestor's at any scroll position that shows as much of it as can be shown, captured or not. That goes for a risky one too. One that can never get inside is measured as any neighbor is, where it's furthest out.
- Two boxes that scroll separately are measured at their best position among those that show as much of each as can be shown. A box that's longer than its viewport is taken to fill it. So a sheet that covers an amount is measured where it's pulled into view, and may overlap more than in the capture.
- A tight gap is fine if scrolling can widen it. A Cancel that's captured 2 points from a fixed Send passes, if it can scroll 14 points further.
- Wrong taps (`risky_neighbor` and `crowded`) go by tap areas: the overlap, the gap, and whether a control is small. They're measured with as much of each tap area showing as can be shown, and one that's longer than its viewport is taken to fill it.
- All the other pairs go by frames. So does whether a control is inside its ancestor, whether it overlaps another and so stands for its contents, the half that a badge may hide, and what a required element has to show.
- A control's tap area is the smallest rectangle that holds its frame and the `tap_area` that it's given, unless that has no pixels. It scrolls and is clipped as the frame is.
- A control whose frame is all clipped away has no tap area, and is never too small. A frame with no pixels counts as all clipped away.
- A wrong tap's sighting is marked "by tap area" if either tap area is larger than its frame before clipping, even where that changes no number. Marked and unmarked sightings belong to one finding.
- A pair's overlap is only rounding if it's no more than `slack` pixels wide, or no more than `slack` tall, and the two are then judged as if they just touched. That's the overlap that would be reported: at the best scroll position, between frames for a cover, and between tap areas for a wrong tap. `slack` is in pixels at every density, and is 0 unless a caller changes it.
- What's over an amount gets no slack, so a box that covers one pixel of it is reported, and stands for its contents there. An amount that's over a text or a control gets slack as any other cover does.
- A required element gets no slack. A pair that overlaps by rounding passes, but the element is still `unreachable`.
- A small or a risky control that overlaps by rounding has a gap of 0, and its finding gives the real overlap. If the gap that it needs is set to 0, it passes as one that touches does.
- Only a pair's own overlap gets slack. Getting clear at a scroller's stop, reading a text a part at a time, trapped amounts, required elements and lying inside an ancestor all go by every pixel.
- The page can't be tapped while an overlay is open, so a menu's item that's 2 points from the page's Delete passes. A menu or a toast that leaves the page live should be passed as a `panel`.
- A control that's smaller than 44 points needs a gap of 8, and a risky one needs 16. Callers can change all three.
- Each limit in points is rounded down to whole pixels, whatever `slack` is. One that comes to less than a pixel acts as 0.
- A control is too small if the most of its tap area that can show at once is under 24 points wide or tall. That goes for one inside another control or under an overlay too, whatever else is reported about it. Callers can change the 24, and at 0 nothing is too small.
- A box isn't covered by a separate scroller's contents if it can get clear of all of them at once, with that scroller as captured, at its start or at its end. The scrollers inside that one go to the same stop. An overlay that the box isn't in doesn't count there, nor does what's on it.
- Nor is a text, if at one of those stops each pixel of it that can show can be scrolled into view clear of all of them. The pixels needn't be clear at the same time, but it's the same stop for all.
- An amount is trapped if its scrollers can't bring it clear of all its covers at once. Each separate scroller may be as captured, at its start or at its end, whatever the others do. As for pairs, clipped-away parts don't count, an amount that's longer than its viewport is taken to fill it, and neither its descendants nor an overlay that it isn't in, nor what's on that, cover it.
- A trapped amount's `covered_by` is chosen as a required element's is: the lowest cover at each of its places, with the other scrollers as captured.
- A capture with a `covered_amount` pair for an amount doesn't also call it trapped. The trapped finding comes before that amount's pairs from other captures.
- Apart from those stops, each cover of a text or a control is judged alone, so two badges may each hide just under half of a control. Text may be read a part at a time, but a control has to get clear of each cover all at once.
- Where a box and its descendants cover the same thing, only the outermost is reported, even if that's a control and so is reported as a wrong tap. A wrong tap is always reported. A box whose frame overlaps only by rounding doesn't stand for its contents, even if it's reported as a wrong tap, so each of those is judged for itself.
- What's on a badge, such as its count, is judged as a badge too, even where it sticks out. A control on it is still a control.
- A control's size is that of the part of its tap area that isn't clipped away. For `crowded`, the viewport of a scroller that holds both controls doesn't limit that size. For `too_small`, every viewport does.
- The smallest device is the one with the least screen area in points, and not in pixels. Of two with the same area, the narrower is smaller. Then the smaller text size comes first, then the device's name, and then the lower density.
- Of two captures on the same device at the same text size, the worse sighting comes first: cut off, then covered, then the wider or else the taller overlap, then the narrower gap. Of two that are too small, it's the narrower and then the shorter. If they still tie, the one that isn't marked "by tap area" is first.
- If several captures repeat an id, the failure names the smallest of them, and its first repeat in drawing order. A tie goes to the screen's name that sorts first, and then to the id.
