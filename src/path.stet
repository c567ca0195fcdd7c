// Time is cut into cells, and Kepler's equation is only solved in the middle of each. The seconds
// in between come from a polynomial through the nine nearest middles, with a second in each lane.

import ./earth
import ./vector { Vector }

pub const cell_seconds = 32
pub const middle_second = cell_seconds / 2

// The polynomial uses this many cells on each side.
pub const margin_cells = 4
pub const node_count = 2 * margin_cells + 1

// A number for each second of a cell.
pub type Seconds = [F64; cell_seconds]

// A satellite's positions through one cell. They're within a tenth of a millimeter of the orbit's
// even at the lowest and fastest perigee, apart from rounding.
pub data Path {
  x: Seconds = [0.0; cell_seconds],
  y: Seconds = [0.0; cell_seconds],
  z: Seconds = [0.0; cell_seconds],
}

pub inline fn Path.at(self, k: Int) -> Vector { Vector { x: @x[k], y: @y[k], z: @z[k] } }

const weights = lagrange_weights()

fn lagrange_weights() -> [Seconds; node_count] {
  var rows = [[1.0; cell_seconds]; node_count]
  for node in 0..node_count {
    for second in 0..cell_seconds {
      at = F64(margin_cells) + F64(second - middle_second) / F64(cell_seconds)
      for other in 0..node_count {
        if other != node { rows[node][second] *= (at - F64(other)) / F64(node - other) }
      }
    }
  }

  rows
}

// Takes the positions in the middles of nine cells in a row, and becomes the path of the fifth.
pub inline fn Path.fit(edit self, nodes: [Vector; node_count]) {
  for k in 0..cell_seconds {
    var x = 0.0, y = 0.0, z = 0.0
    for node in 0..node_count {
      x = weights[node][k].mul_add(nodes[node].x, x)
      y = weights[node][k].mul_add(nodes[node].y, y)
      z = weights[node][k].mul_add(nodes[node].z, z)
    }

    @x[k] = x
    @y[k] = y
    @z[k] = z
  }
}

// The sun crosses the sky so slowly that the same polynomial follows it with a whole cell in place
// of each second. This becomes its direction at `first`, and in each of the 31 cells after that.
pub inline fn Path.fit_sun(edit self, first: Int) {
  var nodes = [Vector { x: 0.0, y: 0.0, z: 0.0 }; node_count]
  for node in 0..node_count {
    cells = middle_second + (node - margin_cells) * cell_seconds
    nodes[node] = earth.sun_at(first + cells * cell_seconds)
  }

  @fit(nodes)
}
