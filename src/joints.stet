// Holds a joint's shape in 48 bytes, where a `Shape` takes 80. A fine pattern has millions of
// joints, and a few of each are in memory at once.

import ./shapes { Cell, Shape }

pub type Joint {
  pub readonly area: Int,
  low_layer: Int,
  high_layer: Int,
  // A shape's first cell is always in its lowest layer.
  first: Pixel,
  low: Pixel,
  high: Pixel,
}

data Pixel { y: u32, x: u32 }

pub fn Joint.new(shape: Shape) -> Joint {
  require shape.first.layer == shape.low.layer
  claim result.shape() == shape

  Joint {
    area: shape.volume,
    low_layer: shape.low.layer,
    high_layer: shape.high.layer,
    first: pixel_of(shape.first),
    low: pixel_of(shape.low),
    high: pixel_of(shape.high),
  }
}

pub fn Joint.shape(self) -> Shape {
  Shape {
    volume: @area,
    first: @first.in_layer(@low_layer),
    low: @low.in_layer(@low_layer),
    high: @high.in_layer(@high_layer),
  }
}

fn pixel_of(cell: Cell) -> Pixel { Pixel { y: u32(cell.y), x: u32(cell.x) } }
fn Pixel.in_layer(self, layer: Int) -> Cell { Cell { layer, y: @y, x: @x } }
