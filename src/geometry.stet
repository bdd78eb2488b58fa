// Shapes in the picture's own units. `y` grows downward.

pub data Point { x: Int, y: Int }
pub data Rect { left: Int, top: Int, right: Int, bottom: Int }

pub fn Rect.width(self) -> Int { @right - @left }
pub fn Rect.height(self) -> Int { @bottom - @top }
