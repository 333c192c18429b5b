// Positions and rectangles on a grid of characters. x grows to the right, and y grows downward.

pub data Point { x: Int, y: Int }

pub const origin = Point { x: 0, y: 0 }

pub fn Point.plus(self, other: Point) -> Point { Point { x: @x + other.x, y: @y + other.y } }

pub fn Point.minus(self, other: Point) -> Point { Point { x: @x - other.x, y: @y - other.y } }

// A rectangle includes its left and top edges, but not its right and bottom ones.
pub data Rect { left: Int, top: Int, right: Int, bottom: Int }

pub fn Rect.width(self) -> Int { @right - @left }

pub fn Rect.height(self) -> Int { @bottom - @top }

pub fn Rect.is_empty(self) -> Bool { @right <= @left or @bottom <= @top }

pub spec fn Rect.size(self) -> Int { max(@bottom - @top, 0) * max(@right - @left, 0) }

pub fn Rect.cell_count(self) -> Int {
  claim result == @size()

  if @is_empty() { 0 } else { @width() * @height() }
}

pub fn Rect.top_left(self) -> Point { Point { x: @left, y: @top } }

pub fn Rect.has(self, point: Point) -> Bool {
  @left <= point.x < @right and @top <= point.y < @bottom
}

// The same as `has`, for claims, whose numbers may be too large for a Point.
pub spec fn Rect.has_cell(self, x: Int, y: Int) -> Bool {
  @left <= x < @right and @top <= y < @bottom
}

pub spec fn Rect.encloses(self, other: Rect) -> Bool {
  @left <= other.left and @top <= other.top and other.right <= @right and other.bottom <= @bottom
}

pub fn Rect.moved(self, offset: Point) -> Rect {
  Rect {
    left: @left + offset.x,
    top: @top + offset.y,
    right: @right + offset.x,
    bottom: @bottom + offset.y,
  }
}

pub fn Rect.intersection(self, other: Rect) -> Rect {
  claim every point: Point { result.has(point) == (@has(point) and other.has(point)) }

  Rect {
    left: max(@left, other.left),
    top: max(@top, other.top),
    right: min(@right, other.right),
    bottom: min(@bottom, other.bottom),
  }
}

pub fn Rect.shares_a_corner(self, other: Rect) -> Bool {
  (@top == other.top or @bottom == other.bottom) and (@left == other.left or @right == other.right)
}

// Returns the smallest rectangle around both.
pub fn Rect.hull(self, other: Rect) -> Rect {
  claim every point: Point {
    if @has(point) or other.has(point) { result.has(point) }
  }

  Rect {
    left: min(@left, other.left),
    top: min(@top, other.top),
    right: max(@right, other.right),
    bottom: max(@bottom, other.bottom),
  }
}

pub type Side = top | bottom | left | right

// The top and the bottom are made of rows, and the other sides of columns. A line is either.
pub fn Side.has_rows(self) -> Bool { self is :top | :bottom }

// Counts the lines from a side to the opposite one.
pub fn Rect.count_lines(self, side: Side) -> Int {
  if side.has_rows() { @height() } else { @width() }
}

pub fn Rect.edge(self, side: Side) -> Int {
  match side {
    :top => @top
    :bottom => @bottom
    :left => @left
    :right => @right
  }
}

pub fn Rect.with_edge(self, side: Side, edge: Int) -> Rect {
  match side {
    :top => Rect { ..self, top: edge }
    :bottom => Rect { ..self, bottom: edge }
    :left => Rect { ..self, left: edge }
    :right => Rect { ..self, right: edge }
  }
}

// How many lines lie between a cell and a side.
pub spec fn Rect.depth_of(self, side: Side, x: Int, y: Int) -> Int {
  match side {
    :top => y - @top
    :bottom => @bottom - 1 - y
    :left => x - @left
    :right => @right - 1 - x
  }
}

// Removes `count` lines from a side, or all of them if there are fewer.
pub fn Rect.without(self, side: Side, count: Int) -> Rect {
  match side {
    :top => Rect { ..self, top: min(@top + count, @bottom) }
    :bottom => Rect { ..self, bottom: max(@bottom - count, @top) }
    :left => Rect { ..self, left: min(@left + count, @right) }
    :right => Rect { ..self, right: max(@right - count, @left) }
  }
}

// Removes a quarter from each side. No margin reaches that far in.
pub fn Rect.middle(self) -> Rect {
  across = @width() / 4
  down = @height() / 4
  @without(:top, down).without(:bottom, down).without(:left, across).without(:right, across)
}

// Returns the line that's `depth` lines in from a side. It's empty if there's no such line.
pub fn Rect.line(self, side: Side, depth: Int) -> Rect {
  claim every x: Int {
    every y: Int {
      if depth >= 0 {
        result.has_cell(x, y) == (@has_cell(x, y) and @depth_of(side, x, y) == depth)
      }
    }
  }

  rest = @without(side, depth)
  rest.intersection(match side {
    :top => Rect { ..rest, bottom: rest.top + 1 }
    :bottom => Rect { ..rest, top: rest.bottom - 1 }
    :left => Rect { ..rest, right: rest.left + 1 }
    :right => Rect { ..rest, left: rest.right - 1 }
  })
}
