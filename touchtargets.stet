// Decides which small control a finger meant from its contact area, with a magnified second try
// when close targets can't be told apart.

pub module

must not panic

import ./src/choice
import ./src/geometry
import ./src/touch

pub type Coordinate = geometry.Coordinate
pub type Length = geometry.Length
pub type Point = geometry.Point
pub type Rect = geometry.Rect
pub type Touch = touch.Touch
pub type Offset = touch.Offset
pub type Hit = choice.Hit
