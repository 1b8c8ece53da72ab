// Reads the tension in container lashing rods from a gauge hub. The parts below declare the rest of
// the public names, and the other files in src/ are private modules that use no port.

pub module

must only panic explicitly

import grants
import net
import tasks
import ./src/arrival
import ./src/attempt { Attempt, lacks }
import ./src/batch
import ./src/board
import ./src/frame
import ./src/ledger
import ./src/link
import ./src/message
import ./src/misses
import ./src/pace
import ./src/retry
import ./src/rod
import ./src/round
import ./src/zero

part src/hub     // the port Hub, and live_sequence
part src/tcp     // TcpHub
part src/client  // Client
part src/watch   // Watch
part src/settle  // the loop that runs a watch's round

pub type Kilonewtons = rod.Kilonewtons
pub type NewtonsPerCount = rod.NewtonsPerCount
pub type Scale = rod.Scale
pub type ProofLoad = rod.ProofLoad
pub type Rod = rod.Rod
pub type Rods = rod.Rods
pub type DuplicateRod = rod.DuplicateRod
pub type UnwatchableRod = rod.UnwatchableRod

pub type Reading = batch.Reading
pub type Batch = batch.Batch
pub type BatchSize = batch.BatchSize
pub type Problem = batch.Problem
pub type Rejection = batch.Rejection
pub type LinkError = link.LinkError

pub type WarningShare = board.WarningShare
pub type CalmCount = board.CalmCount
pub type SilenceLimit = board.SilenceLimit
pub type Level = board.Level
pub type LevelChange = board.LevelChange
pub type RodStatus = board.RodStatus
pub type Round = round.Round
pub type Uncalibrated = ledger.Uncalibrated
pub type Stretch = ledger.Stretch
pub type Stop = retry.Stop
pub type RezeroRefusal = zero.RezeroRefusal

// A program needs these only to play a hub, or to reach one some other way than TCP.
pub type Frame = frame.Frame
pub type Message = message.Message
pub type Reply = link.Reply
pub const frame_size = frame.frame_size
pub const message_size = message.message_size
