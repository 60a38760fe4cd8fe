pub fn center_of(shape: Shape) -> Vec2 { (shape.from + shape.to) / 2 }
