// The demo's rods, with the figures from their calibration certificates.

import tensiometer { Rod }

pub const rods: List<Rod> = [
  Rod { id: 1, offset: 1200, scale: 2.5, proof_load: 375 },
  Rod { id: 2, offset: -340, scale: 2.48, proof_load: 375 },
  Rod { id: 3, offset: 75, scale: 1.25, proof_load: 245 },
  Rod { id: 4, offset: 0, scale: 1.262, proof_load: 245 },
]
