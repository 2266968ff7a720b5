// Rectangles on the field's grid. A cell is one metre square, and (0, 0) is the north-west corner.
pub const max_side = 500

pub type Coordinate = Int where 0 <= it < max_side
pub type Length = Int where 1 <= it <= max_side

pub type Spot = (Int, Int)  // a cell's x and y

pub data Extent { width: Length, height: Length }
pub data Rect { x: Coordinate, y: Coordinate, width: Length, height: Length }

// The first column and the first row that are past the rectangle.
pub fn Rect.right(self) -> Int { @x + @width }
pub fn Rect.bottom(self) -> Int { @y + @height }

pub fn Rect.moved(self, x: Coordinate, y: Coordinate, new_extent: Extent?) -> Rect {
  extent = new_extent else Extent { width: @width, height: @height }
  Rect { x, y, width: extent.width, height: extent.height }
}

pub spec fn Rect.covers(self, x: Int, y: Int) -> Bool {
  @x <= x < @x + @width and @y <= y < @y + @height
}

pub fn Rect.has(self, spot: Spot) -> Bool { @x <= spot.0 < @right() and @y <= spot.1 < @bottom() }

pub fn Rect.overlaps(self, other: Rect) -> Bool {
  claim result == any x: Int, y: Int { @covers(x, y) and other.covers(x, y) }

  // If they share any cell, they share this one.
  spec left = max(@x, other.x)
  spec top = max(@y, other.y)
  prove if @covers(left, top) and other.covers(left, top) {
    any x: Int, y: Int { @covers(x, y) and other.covers(x, y) }
  }

  @x < other.right() and other.x < @right() and @y < other.bottom() and other.y < @bottom()
}

// How many columns the two share. It's 0 if they're side by side, and negative if there's a gap.
pub fn Rect.shared_width(self, other: Rect) -> Int {
  min(@right(), other.right()) - max(@x, other.x)
}

// The same for rows.
pub fn Rect.shared_height(self, other: Rect) -> Int {
  min(@bottom(), other.bottom()) - max(@y, other.y)
}

pub data Field { width: Length, height: Length }

pub fn Field.holds(self, rect: Rect) -> Bool { rect.right() <= @width and rect.bottom() <= @height }

// All of its cells are in the field's first or last row, or all are in its first or last column.
pub spec fn Rect.lies_along_a_side(self, field: Field) -> Bool {
  (every y in @y..@y + @height { y == 0 })
    or (every y in @y..@y + @height { y == field.height - 1 })
    or (every x in @x..@x + @width { x == 0 })
    or (every x in @x..@x + @width { x == field.width - 1 })
}

pub fn Field.has_on_edge(self, rect: Rect) -> Bool {
  claim result == rect.lies_along_a_side(self)

  (rect.height == 1 and (rect.y == 0 or rect.bottom() == @height))
    or (rect.width == 1 and (rect.x == 0 or rect.right() == @width))
}

// Where a rectangle ends up if it goes with the east or south edge that it lies along.
pub fn Rect.carried(self, from: Field, to: Field) -> Rect {
  x = if @width == 1 and @right() == from.width { to.width - 1 } else { @x }
  y = if @height == 1 and @bottom() == from.height { to.height - 1 } else { @y }
  Rect { ..self, x, y }
}
