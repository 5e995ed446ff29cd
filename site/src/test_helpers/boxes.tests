// Compares the boxes that the parts of the page take up. `slack` is how many pixels may be put down
// to rounding.
import test_tabs { BoundingBox, BrowserTab, css }

pub fn is_within(inner: BoundingBox, outer: BoundingBox, slack: F64 = 0.0) -> Bool {
  outer.x <= inner.x + slack
    and inner.x + inner.width <= outer.x + outer.width + slack
    and outer.y <= inner.y + slack
    and inner.y + inner.height <= outer.y + outer.height + slack
}

// Boxes that only touch are clear of each other.
pub fn are_clear(boxes: [BoundingBox], slack: F64 = 0.0) -> Bool {
  inner =
    boxes.map(box => BoundingBox { ..box, width: box.width - slack, height: box.height - slack })
  every i, box in inner { not inner[..i].any(other => other.overlaps(box)) }
}

pub fn is_left_of(box: BoundingBox, other: BoundingBox) -> Bool { box.x + box.width <= other.x }

pub fn is_above(box: BoundingBox, other: BoundingBox) -> Bool { box.y + box.height <= other.y }

// Whether the strip is scrolled to show all of something's width.
pub fn is_in_strip(tab: BrowserTab, target: Str) -> Bool {
  strip = tab.bounding_box(css(".plan"))
  is_within(BoundingBox { ..tab.bounding_box(target), y: strip.y, height: strip.height }, strip)
}
