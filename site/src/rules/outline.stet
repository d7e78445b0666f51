// The rectangle that something flat takes up, in millimeters.

pub data Outline { width: Int, height: Int } where 1 <= width <= 2000 and 1 <= height <= 2000

pub fn Outline.turned(self) -> Outline { Outline { width: @height, height: @width } }

pub fn Outline.area(self) -> Int { @width * @height }

pub spec fn is_same_size(a: Outline, b: Outline) -> Bool {
  (a.width == b.width and a.height == b.height) or (a.width == b.height and a.height == b.width)
}
