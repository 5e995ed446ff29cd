// Compares the boxes that the parts of the page take up.
import test_tabs { BoundingBox, BrowserTab, css }

pub fn is_within(inner: BoundingBox, outer: BoundingBox) -> Bool {
  outer.x <= inner.x + 0.5
    and inner.x + inner.width <= outer.x + outer.width + 0.5
    and outer.y <= inner.y + 0.5
    and inner.y + inner.height <= outer.y + outer.height + 0.5
}

// Boxes that only touch are clear of each other.
pub fn are_clear(boxes: [BoundingBox]) -> Bool {
  inner = boxes.map(box => BoundingBox { ..box, width: box.width - 0.5, height: box.height - 0.5 })
  inner.all(box => inner.count(other => box.overlaps(other)) == 1)
}

pub fn is_in_strip(tab: BrowserTab, target: Str) -> Bool {
  (strip, box) = (tab.bounding_box(css(".plan")), tab.bounding_box(target))
  strip.x <= box.x and box.x + box.width <= strip.x + strip.width
}
