// Chooses the runs of an experiment so that a stated model is estimated as precisely as possible.

pub module

import ./core/factors
import ./core/model
import ./core/refusal

pub type Factor = factors.Factor
pub type Levels = factors.Levels
pub type Setting = factors.Setting
pub type Effect = model.Effect
pub type Refusal = refusal.Refusal
