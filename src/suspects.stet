// The nodes' footprints in vector lanes, and the pairs that those can't rule out.

part of layers

// A length in a lane.
type Distance = i32 where 0 <= it <= 2 * max_coordinate
type Distances = [Distance; lanes]

// What a block's edges don't say about its nodes.
type Details {
  width: Distances = [0; lanes],
  height: Distances = [0; lanes],
  // Two nodes can only be at fault if their spacing is less than both of their margins.
  margin: Distances = [0; lanes],
  // A mask of the nodes that can be at fault with a node above them.
  subjects: u64 = 0,
}

type Footprints { cores: Boxes, details: List<Details>, max_margin: Distance }

simd fn Footprints.new(
  layout: Layout,
  area: ProofOnly<Area>,
  take cores: Boxes,
  control_margin: Length,
) -> Footprints {
  proved require layout.has_boxes(area, cores)

  claim result.are_in(layout, area, layout.layers.size - 1)
    and result.have_roles(layout, control_margin)

  max_margin = i32(control_margin)
  var details = List.filled(cores.blocks.size, Details {})
  for at in 0..details.size {
    invariant every index, node in layout.nodes {
      (detail, lane) = (details[index / lanes], index % lanes)
      if index < at * lanes {
        detail.width[lane] == node.rect(area).x.size()
          and detail.height[lane] == node.rect(area).y.size()
          and detail.has_role(lane, node.element.role, max_margin)
      }
    }

    details[at] = Details(cores.blocks[at], layout.nodes[at * lanes..], max_margin)
  }

  Footprints { cores, details, max_margin }
}

// The details of a block, which has the first of the nodes.
inline fn Details.new(block: Block, nodes: [Node], max_margin: Distance) -> Details {
  claim every lane in 0..min(nodes.size, lanes) {
    result.width[lane] == max(block.right[lane] - block.left[lane], 0)
      and result.height[lane] == max(block.bottom[lane] - block.top[lane], 0)
      and result.has_role(lane, nodes[lane].element.role, max_margin)
  }

  // An unused lane's edges are the wrong way round, and it's given no size.
  var width: Distances = [0; lanes], height: Distances = [0; lanes]
  for lane in 0..lanes { width[lane] = max(block.right[lane] - block.left[lane], 0) }
  for lane in 0..lanes { height[lane] = max(block.bottom[lane] - block.top[lane], 0) }

  var detail = Details { width, height }
  for lane in 0..min(nodes.size, lanes) {
    invariant every done in 0..lane { detail.has_role(done, nodes[done].element.role, max_margin) }
    invariant every later in lane..lanes { not has_bit(detail.subjects, later) }

    role = nodes[lane].element.role
    detail.margin[lane] = if role.is_control { max_margin } else { 0 }
    detail.subjects |= if rules.needs_room(role) { u64(1) <<% lane } else { 0 }
  }

  detail
}

// A node's footprint in the layer that's being searched.
fn Footprints.of(self, node: Size) -> Footprint {
  proved require node < @cores.blocks.size * lanes, any box: Footprint { @holds(node, box) }

  claim every box: Footprint {
    if @holds(node, box) { result == box }
  }

  (at, lane) = (node / lanes, node % lanes)
  core = @cores.blocks[at].edges(lane)
  Footprint {
    x: travel(core.left, core.right, @details[at].width[lane]),
    y: travel(core.top, core.bottom, @details[at].height[lane]),
  }
}

inline fn travel(max_start: boxes.Edge, min_end: boxes.Edge, size: Distance) -> Travel {
  Travel { min_start: Int(min_end) - Int(size), max_start, size }
}

// Two nodes that may be at fault.
pub data Suspects { lower: Size, upper: Size }

// Replaces `suspects` with the pairs whose lower nodes are in both a block and a run. Each rival
// that's near the block is measured against all of it at once.
simd fn Footprints.find_suspects(
  self,
  at: Size,
  run: Run,
  layer_end: Size,
  edit suspects: List<Suspects>,
) {
  require at < @details.size,
    @details.size == @cores.blocks.size,
    layer_end <= @details.size * lanes

  claim @has_listed(suspects, at, run, layer_end, 0, layer_end)

  suspects.clear()
  first = at * lanes
  (block, margins) = (@cores.blocks[at], @details[at].margin)
  subjects = @details[at].subjects & lanes_between(run.start - first, run.end - first)
  if subjects == 0 { return }

  hull = block.only(subjects).hull()
  prove every lower in max(first, run.start)..min(first + lanes, run.end) {
    every upper in 0..layer_end {
      if @are_near(lower, upper) {
        has_bit(subjects, lower - first)
          and clearance(@cores.box(upper), hull) < @details[upper / lanes].margin[upper % lanes]
      }
    }
  }

  start = max(run.first_rival, first + 1)
  var blocks = @cores.near_blocks(hull, @max_margin, start / lanes, layer_end.ceil_div(lanes))
  while blocks.next() is some(other_at) {
    spec done = blocks.done

    invariant @has_listed(suspects, at, run, layer_end, 0, done * lanes)
    decreases (max(blocks.end - blocks.next_group, 0), blocks.near)

    other_first = other_at * lanes
    (other, other_margins) = (@cores.blocks[other_at], @details[other_at].margin)
    from_hull = other.clearances(hull)
    near_hull = u64(masks.bitmask_x16(lane => from_hull[lane] < other_margins[lane]))
    rivals = near_hull & lanes_between(start - other_first, layer_end - other_first)
    for rival in Bits(rivals) {
      invariant _rest.mask == rivals and _rest.done <= lanes
      invariant @has_listed(suspects, at, run, layer_end, 0, other_first + _rest.done)

      upper = other_first + rival
      gaps = block.clearances(other.edges(rival))
      near = u64(masks.bitmask_x16(lane => gaps[lane] < min(margins[lane], other_margins[rival])))
      lowers = near & subjects & lanes_between(0, upper - first)
      prove every lower in max(first, run.start)..min(first + lanes, run.end) {
        not @are_near(lower, upper) or has_bit(lowers, lower - first)
      }

      for lane in Bits(lowers) {
        invariant @has_listed(suspects, at, run, layer_end, first + _rest.done, upper)

        suspects.push(Suspects { lower: first + lane, upper })
      }
    }
  }
}

simd fn Footprints.see_from_outside(edit self, layer: Layer) {
  proved require layer.start <= layer.end <= @cores.blocks.size * lanes,
    @details.size == @cores.blocks.size

  claim @is_moved(old self, layer, layer.end)

  (viewport, scroll) = (layer.viewport, layer.scroll)
  for at in layer.start / lanes..layer.end.ceil_div(lanes) {
    invariant @is_moved(old self, layer, min(at * lanes, layer.end))

    inside = lanes_between(layer.start - at * lanes, layer.end - at * lanes)
    var block = copy @cores.blocks[at]
    edit detail = @details[at]
    scroll_axis(
      edit block.left,
      edit block.right,
      edit detail.width,
      inside,
      viewport.x,
      scroll.left,
      scroll.right,
    )
    scroll_axis(
      edit block.top,
      edit block.bottom,
      edit detail.height,
      inside,
      viewport.y,
      scroll.up,
      scroll.down,
    )
    @cores.replace(at, block)
  }
}

// `Travel.scrolled`, for the lanes in a mask. An edge moves by no more than the room that it has,
// which is the difference of two coordinates, so nothing overflows.
inline fn scroll_axis(
  edit max_start: Row,
  edit min_end: Row,
  edit size: Distances,
  mask: u64,
  viewport: Span,
  back: Length,
  forward: Length,
) {
  claim every lane in 0..lanes {
    every before: Travel {
      if is_travel(before, (old max_start)[lane], (old min_end)[lane], (old size)[lane]) {
        if has_bit(mask, lane) {
          not before.stays_in(viewport.widened(back, forward))
            or is_travel(
              before.scrolled(viewport, back, forward),
              max_start[lane],
              min_end[lane],
              size[lane],
            )
        } else {
          is_travel(before, max_start[lane], min_end[lane], size[lane])
        }
      }
    }
  }

  (start, end) = (i32(viewport.start), i32(viewport.end))
  for lane in 0..lanes {
    is_inside = boxes.has_lane(mask, lane)
    new_size = min(size[lane], end - start)
    later = min(i32(back), end - new_size - max_start[lane])
    earlier = min(i32(forward), min_end[lane] - (start + new_size))
    size[lane] = if is_inside { new_size } else { size[lane] }
    max_start[lane] = if is_inside { max_start[lane] + later } else { max_start[lane] }
    min_end[lane] = if is_inside { min_end[lane] - earlier } else { min_end[lane] }
  }
}
