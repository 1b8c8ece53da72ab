// Reads the tension in container lashing rods from a gauge hub.

pub module

import ./src/batch
import ./src/frame
import ./src/message
import ./src/rod

pub type Frame = frame.Frame
pub type Message = message.Message

pub type Kilonewtons = rod.Kilonewtons
pub type NewtonsPerCount = rod.NewtonsPerCount
pub type Scale = rod.Scale
pub type ProofLoad = rod.ProofLoad
pub type Rod = rod.Rod
pub type Rods = rod.Rods
pub type DuplicateRod = rod.DuplicateRod

pub type Reading = batch.Reading
pub type Batch = batch.Batch
pub type Problem = batch.Problem
pub type Rejection = batch.Rejection
