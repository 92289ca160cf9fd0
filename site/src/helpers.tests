import ./geometry { Point, X, Y }

pub fn at(x: X, y: Y) -> Point { Point { x, y } }
