# Notes

## Rules that must always hold
1. Every overlap and gap, between frames or between tap areas, is the number of pixels that I'd get by a plain calculation. No close pair is missed, however far apart the frames of two close tap areas are.
2. A child that lies inside its own parent is never reported against that parent. A control that's captured whole, with its frame inside its ancestor's, is never in a pair with that ancestor. If it's on that ancestor's own dialog, it can still be named as what makes a required ancestor unreachable.
3. A part of a box that's clipped away never covers, is covered or crowds anything.
4. A required control that no scrolling can uncover is always reported.
5. An overlap or a tight gap that I can scroll my way out of isn't reported. README.md and the rules below say which scroll positions are tried.
6. Each problem is reported once, with the smallest device that shows it, whatever order I pass the screens in.
7. An amount that's partly hidden at every scroll position, by anything but overlays and its own contents, is always reported. One that's captured whole with nothing over it is never called covered.
8. A text is never called covered if its own scrollers can bring each part of it that can show into view with nothing over it, while the other scrollers stay as captured.
9. Giving a control a tap area never changes what's reported as covered or unreachable, never takes away a risky neighbor, and never makes a control too small.
10. Slack lets only thin overlaps pass, so at 0 it lets none. A pair that's reported with no slack is still reported, with the same pixels, if its overlap is more than `slack` both ways. Slack never excuses a control from a gap that it needs, and never changes a `covered_amount` finding.

## Other rules
### Pairs
- Two boxes that scroll separately are measured at their best position among those that show as much of each as can be shown, and one that's longer than its viewport is taken to fill it. So a sheet may overlap more than in the capture. It's this overlap that slack is compared with, between tap areas for a risky neighbor or crowding.
- A descendant never covers its ancestor in a pair, even where it sticks out. A control, even a risky one, is inside its ancestor if its frame lies within the ancestor's at any position that shows as much of it as can be shown. One that can never get inside is measured as any neighbor is, where it's furthest out.
- A cover's contents are left out only if its frame overlaps by more than the slack, or at all over an amount. That holds even if the cover is a control, and so is reported as a risky neighbor or as crowded. Those two kinds are never left out.
- An amount that's over a text or a control gets slack as any other cover does. A required element's pairs get it too, though the element is still `unreachable`.
- What's on a badge is judged as a badge, even where it sticks out, but a control on it is still a control.
- The page can't be tapped while an overlay is open, so a menu's item may be close to the page's Delete. A menu or a toast that leaves the page live should be passed as a `panel`.
- At a scroller's stop, an overlay that the box isn't in doesn't count, nor does what's on it.

### Controls
- A control whose frame is all clipped away, or has no pixels, has no tap area.
- A control can be too small inside another control or under an overlay, whatever else is reported about it. For `too_small`, every viewport that holds it limits its size. For `crowded`, one that holds both controls doesn't.
- A limit that comes to less than a pixel acts as 0. A control that needs a gap of 0 may touch another, or overlap it thinly.
- A `risky_neighbor` or `crowded` sighting has `by_tap_area` set if either tap area is larger than its frame before clipping, even where that changes no number. Marked and unmarked sightings belong to one finding.

### Required elements and trapped amounts
- A required element that's always cut off by a pixel is reported. Any drawn box above it covers it, even an overlay or a badge.
- Whether its own overlay sticks out is judged after clipping. A scroller between the two stays where it was captured, and clips the overlay there.
- To see if an amount is trapped, each separate scroller may go to any of its stops, whatever the others do. What's clipped away, overlays and its own contents count as they do in a pair.
- `covered_by` has the lowest cover at each place that the subject can go to, with the other scrollers as captured.
- A capture that has an amount in a pair doesn't also call it trapped. The trapped finding comes before that amount's pairs from other captures.

### Ties
- Of two devices with the same area, the narrower is smaller. Then the smaller text size comes first, then the device's name, and then the lower density.
- Of two captures on the same device at the same text size, the worse sighting comes first: cut off, then covered, then the wider or else the taller overlap, then the narrower gap. Of two that are too small, it's the narrower and then the shorter. If they still tie, the one without `by_tap_area` is first.
- Of two controls, a lone risky one is the `subject`, or else the one whose id sorts first.
- If several captures repeat an id, the failure names the smallest of them, and its first repeat in drawing order. A tie goes to the screen's name that sorts first, and then to the id.
