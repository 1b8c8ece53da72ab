// Reads the tension in container lashing rods from a gauge hub.

pub module

import ./src/frame

pub type Frame = frame.Frame
