// Tallies how long each pixel of a screen has glowed, and shifts and dims the screen's fixed
// graphics to spread the wear.

pub module

import ./src/geometry
import ./src/picture

pub type Pixels = geometry.Pixels
pub type Point = geometry.Point
pub type Rect = geometry.Rect
pub type Color = picture.Color
pub type Picture = picture.Picture
pub type WrongByteCount = picture.WrongByteCount
