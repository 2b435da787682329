// Finds the pairs of nodes that are near enough to need judging, and has them judged.
//
// Scrolling moves everything in a layer together, so two nodes are compared in the innermost layer
// that has them both. The layers are searched from the inside out. Once one is finished, its nodes'
// footprints are changed in place to how they look from outside it, where they can travel.
//
// A node's tap area holds its frame, so it's the tap areas that are searched for near pairs. The
// frames are only kept in step with them, for the judge.

part suspects, proofs/layers, proofs/suspects

import masks
import ./boxes { Bits, Block, Boxes, Edges, Row, clearance, lanes, lanes_between }
import ./footprint { Footprint, Travel }
import ./geometry { Length, Span, max_coordinate }
import ./layout { Area, Layer, Layout, Node, display }
import ./rules { PixelLimits }
import ./screen { Role }
import ./verdicts { Judge, Side, Verdict, deal_with, fault_between }
import ./views { footprint_in, from_outside, meeting_layer }

// The nodes from `start` up to `end`, which are to be compared with the rest of their layer from
// `first_rival` on.
type Run { start: Size, end: Size, first_rival: Size }

// Returns the pairs of nodes that are at fault.
pub fn search(layout: Layout, take frames: Boxes, limits: PixelLimits) -> List<Verdict> {
  proved require layout.is_valid(), layout.has_boxes(:frame, frames)

  claim verdicts.are_right(result, layout, limits)
  claim every upper in 0..layout.nodes.size {
    every lower in 0..upper { deal_with(result, layout, limits, lower, upper) }
  }

  var sides = Sides(layout, frames, limits), judge = Judge(layout)
  var finished = List<Size>(), runs = List<Run>(), suspects = List<Suspects>()
  for index, layer in reverse layout.layers {
    // The footprints are as the next layer to be searched sees them.
    invariant sides.are_in(layout, limits, max(index - 1, display))
    invariant index == 0 or are_finished(finished, layout.layers, index, index)
    invariant has_searched(judge, layout, limits, index - 1, 0)

    split(layout, index, edit finished, edit runs)
    for at, run in runs {
      invariant has_searched(
        judge,
        layout,
        limits,
        index,
        if at < runs.size { runs[at].start } else { layer.end },
      )

      sides.search_run(layout, limits, index, run, edit suspects, edit judge)
    }

    if index != display { sides.leave(layout, index, proof_only(limits)) }
    finished.push(index)
  }

  judge.into_verdicts()
}

// The footprints of the nodes' tap areas and of their frames. If every tap area is just its frame,
// `taps` does for both.
type Sides { taps: Footprints, frames: Footprints? }

fn Sides.new(layout: Layout, take frames: Boxes, limits: PixelLimits) -> Sides {
  proved require layout.has_boxes(:frame, frames)

  claim result.are_in(layout, limits, layout.layers.size - 1)

  margin = limits.control_margin()
  if layout.nodes.all(node => node.tap == node.frame) {
    return Sides { taps: Footprints(layout, proof_only(Area.tap), frames, margin), frames: none }
  }

  Sides {
    taps: Footprints(layout, proof_only(Area.tap), layout.boxes_of(:tap), margin),
    frames: Footprints(layout, proof_only(Area.frame), frames, margin),
  }
}

inline fn Sides.of(self, node: Size) -> Side {
  tap = @taps.of(node)
  Side { node, frame: if @frames is some(frames) { frames.of(node) } else { tap }, tap }
}

// Changes the footprints of a scroller's nodes to how they look from outside it.
inline fn Sides.leave(edit self, layout: Layout, index: Size, limits: ProofOnly<PixelLimits>) {
  proved require layout.is_valid(), 0 < index < layout.layers.size, @are_in(layout, limits, index)

  claim @are_in(layout, limits, index - 1)

  layer = layout.layers[index]
  prove every node in layer.start..layer.end {
    footprint_in(layout, :frame, node, index).stays_in(layer.window())
      and footprint_in(layout, :tap, node, index).stays_in(layer.window())
  } by {
    views.stays_in_its_window(layout, :frame, node, index, index)
  }

  @taps.see_from_outside(layer)
  if edit @frames is some(frames) { frames.see_from_outside(layer) }
}

// Replaces `runs` with a layer's. `finished` has the layers whose outer layers aren't, with the
// first to be drawn on top, and loses those that are in this one.
inline fn split(layout: Layout, index: Size, edit finished: List<Size>, edit runs: List<Run>) {
  proved require layout.is_valid(), index < layout.layers.size
  proved require are_finished(finished, layout.layers, index + 1, index + 1)

  claim are_finished(finished, layout.layers, index + 1, index)
  claim runs.size > 0 and lead_up_to(runs, layout, index, layout.layers[index].end)

  (layers, layer) = (layout.layers, layout.layers[index])
  runs.clear()
  var start = layer.start
  spec var next = index + 1
  while finished.last() is some(last) and layers[last].outer == index {
    invariant index < next and are_finished(finished, layers, next, index + 1)
    invariant lead_up_to(runs, layout, index, start) and layer.start <= start <= layer.end
    invariant every other in index + 1..layers.size {
      if other < next { layers[other].outer >= index }
        and if layers[other].outer == index {
          if other < next { layers[other].end <= start } else { start <= layers[other].start }
        }
    }

    decreases finished.size

    inner = layers[last]
    proof {
      own_run(layout, index, start, inner.start)
      inner_run(layout, last)
    }

    finished.pop()
    runs.push(Run { start, end: inner.start, first_rival: start })
    runs.push(Run { start: inner.start, end: inner.end, first_rival: inner.end })
    start = inner.end
    spec next = last + 1
  }

  proof own_run(layout, index, start, layer.end)
  runs.push(Run { start, end: layer.end, first_rival: start })
}

// Has the judge hear a run's suspects, a block at a time. `suspects` is scratch space.
inline fn Sides.search_run(
  self,
  layout: Layout,
  limits: PixelLimits,
  layer: Size,
  run: Run,
  edit suspects: List<Suspects>,
  edit judge: Judge,
) {
  proved require layout.is_valid(), layer < layout.layers.size, run.is_in(layout, layer)
  proved require @are_in(layout, limits, layer)
  proved require has_searched(judge, layout, limits, layer, run.start)

  claim has_searched(judge, layout, limits, layer, run.end)

  layer_end = layout.layers[layer].end
  if run.first_rival == layer_end { return }
  for at in run.start / lanes..run.end.ceil_div(lanes) {
    invariant has_searched(judge, layout, limits, layer, min(max(at * lanes, run.start), run.end))

    spec (start, end) = (max(at * lanes, run.start), min((at + 1) * lanes, run.end))
    @taps.find_suspects(at, run, layer_end, edit suspects)
    prove every lower in start..end {
      every upper in lower + 1..layout.nodes.size {
        if meeting_layer(layout, lower, upper) == layer {
          fault_between(layout, limits, lower, upper) is none or has_pair(suspects, lower, upper)
        }
      }
    } by {
      if meeting_layer(layout, lower, upper) == layer {
        faults_are_near(@taps, layout, limits, lower, upper)
      }
    }

    @bring(layout, limits, layer, suspects, edit judge, proof_only(start), proof_only(end))
  }
}

// The suspects have all the faults of this layer whose lower nodes are from `start` up to `end`.
inline fn Sides.bring(
  self,
  layout: Layout,
  limits: PixelLimits,
  layer: Size,
  suspects: [Suspects],
  edit judge: Judge,
  start: ProofOnly<Size>,
  end: ProofOnly<Size>,
) {
  proved require layout.is_valid(), start <= end
  proved require @are_in(layout, limits, layer)
  proved require has_searched(judge, layout, limits, layer, start), are_in_order(suspects)
  proved require every pair in suspects {
    start <= pair.lower < end
      and pair.lower < pair.upper < layout.nodes.size
      and meeting_layer(layout, pair.lower, pair.upper) == layer
  }

  proved require every lower in start..end {
    every upper in lower + 1..layout.nodes.size {
      if meeting_layer(layout, lower, upper) == layer {
        fault_between(layout, limits, lower, upper) is none or has_pair(suspects, lower, upper)
      }
    }
  }

  claim has_searched(judge, layout, limits, layer, end)

  for at, pair in suspects {
    invariant judge.is_right(layout, limits) and (old judge.verdicts).is_prefix_of(judge.verdicts)
    invariant every new in old judge.verdicts.size..judge.verdicts.size {
      has_pair(suspects[..at], judge.verdicts[new].lower, judge.verdicts[new].upper)
    }

    invariant every done in 0..at {
      deal_with(judge.verdicts, layout, limits, suspects[done].lower, suspects[done].upper)
    }

    if verdicts.is_own_content(layout, pair.lower, pair.upper) { continue }
    judge.hear(layout, limits, layer, @of(pair.lower), @of(pair.upper))
  }
}
