pub fn painted_at(bead: Bead, leaf: Leaf) -> Vec2 { bead_blob(bead, leaf).center }
