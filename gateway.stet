// Translates signals between a body-control bus and a drivetrain bus, as a routing table says.

pub module

must be proved

import ./src/format
import ./src/frame
import ./src/problems
import ./src/route
import ./src/routing
import ./src/scale

pub type Value = format.Value
pub type Width = format.Width
pub type Format = format.Format

pub type Denominator = scale.Denominator
pub type Scale = scale.Scale

pub type Bus = frame.Bus
pub type FrameId = frame.FrameId
pub type Field = frame.Field
pub type Frame = frame.Frame
pub type WrongSize = frame.WrongSize

pub type Place = route.Place
pub type Route = route.Route

pub type Side = problems.Side
pub type RowField = problems.RowField
pub type Problem = problems.Problem

pub type Table = routing.Table
pub type Refused = routing.Refused
