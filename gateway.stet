// Translates signals between a body-control bus and a drivetrain bus, as a routing table says.

pub module

must be proved

import ./src/format
import ./src/scale

pub type Denominator = scale.Denominator

pub type Value = format.Value
pub type Width = format.Width
pub type Format = format.Format
pub type Scale = scale.Scale
