// Why the search brings each pair that's at fault to the judge, once.

part of layers

// They have both areas of each node as this layer sees them.
spec fn Sides.are_in(self, layout: Layout, limits: PixelLimits, layer: Int) -> Bool {
  @taps.are_in(layout, :tap, layer)
    and @taps.have_roles(layout, limits.control_margin())
    and (@frames else @taps).are_in(layout, :frame, layer)
    and (@frames is not none or has_no_tap_areas(layout))
}

spec fn is_searched(layout: Layout, lower: Int, upper: Int, layer: Int, done: Int) -> Bool {
  meeting = meeting_layer(layout, lower, upper)
  meeting > layer or (meeting == layer and lower < done)
}

// The judge has had the pairs that meet in later layers, and those in this one whose lower nodes
// are before `done`.
spec fn has_searched(
  judge: Judge,
  layout: Layout,
  limits: PixelLimits,
  layer: Int,
  done: Int,
) -> Bool {
  judge.is_right(layout, limits)
    and (every verdict in judge.verdicts {
      is_searched(layout, verdict.lower, verdict.upper, layer, done)
    })
    and every upper in 0..layout.nodes.size {
      every lower in 0..upper {
        not is_searched(layout, lower, upper, layer, done)
          or deal_with(judge.verdicts, layout, limits, lower, upper)
      }
    }
}

// A node of the run meets another in this layer just if that's one of its rivals.
spec fn Run.is_in(self, layout: Layout, layer: Int) -> Bool {
  require 0 <= layer < layout.layers.size

  end = layout.layers[layer].end
  layout.layers[layer].start <= @start <= @end <= end and every lower in @start..@end {
    every upper in lower + 1..layout.nodes.size {
      (meeting_layer(layout, lower, upper) == layer) == (@first_rival <= upper < end)
    }
  }
}

// The runs follow each other from the start of the layer up to `end`.
spec fn lead_up_to(runs: [Run], layout: Layout, layer: Int, end: Int) -> Bool {
  require 0 <= layer < layout.layers.size

  (every at, run in runs {
    run.is_in(layout, layer)
      and run.start == if at == 0 { layout.layers[layer].start } else { runs[at - 1].end }
  }) and end == if runs.last() is some(run) { run.end } else { layout.layers[layer].start }
}

// The list has the layers from `first` on whose outer layers are before `outer_end`, last first.
spec fn are_finished(finished: [Size], layers: [Layer], first: Int, outer_end: Int) -> Bool {
  (every at, layer in finished {
    max(first, 1) <= layer < layers.size
      and layers[layer].outer < outer_end
      and every below in 0..at { finished[below] > layer }
  })
    and every layer in max(first, 1)..layers.size {
      layers[layer].outer >= outer_end or finished.has(layer)
    }
}

// The nodes from `start` up to `end` are in the layer, and in none of those directly inside it.
proof fn own_run(layout: Layout, layer: Int, start: Size, end: Size) {
  require layout.is_valid(), 0 <= layer < layout.layers.size
  require layout.layers[layer].start <= start <= end <= layout.layers[layer].end
  require every index in layer + 1..layout.layers.size {
    inner = layout.layers[index]
    inner.outer != layer or inner.end <= start or end <= inner.start
  }

  claim Run { start, end, first_rival: start }.is_in(layout, layer)

  prove every index in layer + 1..layout.layers.size {
    layout.layers[index].end <= start or end <= layout.layers[index].start
  }
}

proof fn inner_run(layout: Layout, index: Int) {
  require layout.is_valid(), 0 < index < layout.layers.size

  spec inner = layout.layers[index]

  claim Run { start: inner.start, end: inner.end, first_rival: inner.end }.is_in(
    layout, inner.outer,
  )

  prove every later in index + 1..layout.layers.size {
    layout.layers[later].end <= inner.end or inner.end <= layout.layers[later].start
  }
}

// A pair that's at fault is never ruled out by its tap areas' lanes.
proof fn faults_are_near(
  taps: Footprints,
  layout: Layout,
  limits: PixelLimits,
  lower: Int,
  upper: Int,
) {
  require layout.is_valid(), 0 <= lower < upper < layout.nodes.size
  require taps.are_in(layout, :tap, meeting_layer(layout, lower, upper))
  require taps.have_roles(layout, limits.control_margin())

  claim fault_between(layout, limits, lower, upper) is none or taps.are_near(lower, upper)

  views.the_tap_area_holds_the_frame(layout, lower, meeting_layer(layout, lower, upper))
  views.the_tap_area_holds_the_frame(layout, upper, meeting_layer(layout, lower, upper))
}

spec fn has_no_tap_areas(layout: Layout) -> Bool {
  every node in layout.nodes { node.tap == node.frame }
}
