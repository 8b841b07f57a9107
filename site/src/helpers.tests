import ./motion { Height, Motion, Point }

pub fn motion_of(pairs: [(Int, Height)]) -> Motion {
  Motion.of(pairs.map(((angle, height)) => Point { angle, height })) else panic("badly spaced")
}
