// Packs boxes from left to right, in rows like a page of text.

pub data Extent { width: Int, height: Int }
pub data Corner { left: Int, top: Int }
pub data Packing { corners: List<Corner>, extent: Extent, gap: Int }

// How large a box could grow, to fill its row's height and any space after the row's last box.
pub fn Packing.room(self, index: Size) -> Extent {
  corner = @corners[index]
  right = if @corners.get(index + 1) is some(next) and next.top == corner.top {
    next.left - @gap
  } else {
    @extent.width
  }

  below = @corners[index..].first_where(other => other.top > corner.top)
  bottom = if below is some(next) { next.top - @gap } else { @extent.height }
  Extent { width: right - corner.left, height: bottom - corner.top }
}

// Keeps the boxes in order and `gap` apart, and aims for a shape that's a little wider than tall.
pub fn pack(boxes: [Extent], gap: Int) -> Packing {
  area = boxes.sum(box => (box.width + gap) * (box.height + gap))
  limit = max((2 * area).isqrt(), boxes.map(box => box.width).max() else 0)

  var corners = List<Corner>(), extent = Extent { width: 0, height: 0 }, left = 0, top = 0
  for box in boxes {
    if left + box.width > limit { (left, top) = (0, extent.height + gap) }
    corners.push(Corner { left, top })
    extent = Extent {
      width: max(extent.width, left + box.width),
      height: max(extent.height, top + box.height),
    }

    left += box.width + gap
  }

  Packing { corners, extent, gap }
}

test "boxes wrap into rows, and can grow to fill them" {
  packing = pack(
    [
      Extent { width: 4, height: 3 },
      Extent { width: 2, height: 1 },
      Extent { width: 5, height: 1 },
    ],
    1,
  )
  expect packing.corners.map(corner => (corner.left, corner.top)) == [(0, 0), (5, 0), (0, 4)]
  expect packing.room(1) == Extent { width: 2, height: 3 }
  expect packing.room(2) == Extent { width: 7, height: 1 }
}
