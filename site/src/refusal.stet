// Why a drag with Build, or an Undo, didn't do what was asked. readout.stet has the words for each.
import ./rules/ledger { StackRefusal }

pub type Refusal =
  | stacking(StackRefusal)
  | fully_dressed
  // Only Undo gives these.
  | nothing_to_undo
  | outgrown
  | wound_in
