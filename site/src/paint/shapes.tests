pub fn center_of(shape: Shape) -> Vec2 { (shape.from + shape.to) / 2 }
pub fn color_of(shape: Shape) -> Rgb { shape.color }

// Whether any of it shows. An oval with no length or width, or a clear shape, doesn't.
pub fn is_painted(shape: Shape) -> Bool { shape.opacity > 0 and shape.radii.x > 0 }
