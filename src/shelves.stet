// Packs boxes from left to right, in rows like a page of text.

pub data Extent { width: Int, height: Int }
pub data Corner { left: Int, top: Int }
pub data Packing { corners: List<Corner>, extent: Extent }

// Keeps the boxes in order and `gap` apart, and aims for a shape that's a little wider than tall.
pub fn pack(boxes: [Extent], gap: Int) -> Packing {
  area = boxes.sum(box => (box.width + gap) * (box.height + gap))
  limit = max((2 * area).isqrt(), boxes.map(box => box.width).max() else 0)

  var corners = List<Corner>(), extent = Extent { width: 0, height: 0 }, left = 0, top = 0
  for box in boxes {
    if left + box.width > limit { (left, top) = (0, extent.height + gap) }
    corners.push(Corner { left, top })
    extent = Extent {
      width: max(extent.width, left + box.width),
      height: max(extent.height, top + box.height),
    }

    left += box.width + gap
  }

  Packing { corners, extent }
}
