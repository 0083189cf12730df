// Why openings that really can be laid out in their strip are never refused for not fitting.
part of wall

// One window or door at a position in its strip, in hundredths of a foot.
pub spec data Pane { left: Int, bottom: Int, width: Int, height: Int }

spec fn is_inside(pane: Pane, width: Int, height: Int) -> Bool {
  0 <= pane.left < pane.left + pane.width <= width
    and 0 <= pane.bottom < pane.bottom + pane.height <= height
}

spec fn overlap(a: Pane, b: Pane) -> Bool {
  a.left < b.left + b.width
    and b.left < a.left + a.width
    and a.bottom < b.bottom + b.height
    and b.bottom < a.bottom + a.height
}

// The panes may be anywhere in the rectangle, and may touch.
spec fn is_layout(panes: [Pane], width: Int, height: Int) -> Bool {
  panes.all(pane => is_inside(pane, width, height)) and every i in 0..panes.size {
    every j in 0..i { not overlap(panes[i], panes[j]) }
  }
}

spec fn has_size(pane: Pane, opening: Opening) -> Bool {
  pane.width == opening.width.units and pane.height == opening.height.units
}

// `groups` has the panes of each opening. The claims on `estimate` say that a strip is refused for
// its openings only if `openings_fit` is false.
pub proof fn real_openings_fit(strip: Strip, groups: [List<Pane>]) {
  spec panes = groups.flat_map(group => group)

  require groups.size == strip.openings.size
  require every at, opening in strip.openings {
    groups[at].size == opening.count and groups[at].all(pane => has_size(pane, opening))
  }

  require is_layout(panes, strip.width.units, strip.height.units)

  claim openings_fit(strip)

  spec width = strip.width.units
  spec height = strip.height.units
  prove strip.openings.sum(o => area_taken(o)) <= width * height by {
    sum_by_pieces(panes, groups, pane => pane.width * pane.height)
    prove every at, opening in strip.openings {
      groups[at].sum(pane => pane.width * pane.height) == area_taken(opening)
    } by {
      sum_scaled(
        groups[at],
        opening.width.units * opening.height.units,
        _ => 1,
        pane => pane.width * pane.height,
      )
    }

    area_is_limited(panes, width, height, height)
  }

  prove every opening in strip.openings { fit_in_rows(opening, strip) } by {
    sum_by_pieces(panes, groups, pane => if has_size(pane, opening) { 1 } else { 0 })
    prove every at, other in strip.openings {
      groups[at].sum(pane => if has_size(pane, opening) { 1 } else { 0 })
        == if other.width == opening.width and other.height == opening.height {
          other.count
        } else {
          0
        }
    }

    rows_hold_the_most(panes.filter(pane => has_size(pane, opening)), width, height, opening)
  }
}

// Draw a grid of cells that are the opening's size. No two panes have their bottom left corners in
// the same cell, and none has it in a cell that's cut off by the strip's edge.
proof fn rows_hold_the_most(panes: [Pane], width: Int, height: Int, opening: Opening) {
  spec across = width / opening.width.units
  spec up = height / opening.height.units

  require width >= 0 and height >= 0
  require is_layout(panes, width, height) and panes.all(pane => has_size(pane, opening))

  claim panes.size <= across * up

  spec cells = panes.map(pane => Pane {
    left: pane.left / opening.width.units,
    bottom: pane.bottom / opening.height.units,
    width: 1,
    height: 1,
  })

  area_is_limited(cells, across, up, up)
}

// How much of a span lies before a point.
spec fn part_before(point: Int, start: Int, length: Int) -> Int {
  min(max(point - start, 0), length)
}

spec fn width_at(level: Int, pane: Pane, right: Int) -> Int {
  if pane.bottom <= level < pane.bottom + pane.height {
    part_before(right, pane.left, pane.width)
  } else {
    0
  }
}

// Below any level, the panes take up no more than the area that's there.
proof fn area_is_limited(panes: [Pane], width: Int, height: Int, level: Int) {
  require is_layout(panes, width, height) and width >= 0 and level >= 0
  decreases level

  claim panes.sum(pane => pane.width * part_before(level, pane.bottom, pane.height))
    <= width * level

  if level > 0 {
    area_is_limited(panes, width, height, level - 1)
    width_is_limited(panes, width, height, level - 1, width)
    prove every pane in panes {
      pane.width * part_before(level, pane.bottom, pane.height)
        == pane.width * part_before(level - 1, pane.bottom, pane.height)
          + width_at(level - 1, pane, width)
    }
  }
}

// At any level, the panes to the left of a point take up no more than the width that's there.
proof fn width_is_limited(panes: [Pane], width: Int, height: Int, level: Int, right: Int) {
  require is_layout(panes, width, height) and right >= 0
  decreases right

  claim panes.sum(pane => width_at(level, pane, right)) <= right

  if right > 0 {
    width_is_limited(panes, width, height, level, right - 1)

    // The last hundredth of a foot is in at most one pane.
    spec speck = Pane { left: right - 1, bottom: level, width: 1, height: 1 }
    prove panes.count(pane => overlap(pane, speck)) <= 1
  }
}
