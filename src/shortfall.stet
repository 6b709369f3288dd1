// Explains why panels that would fit on a face were left off.
import ./voltage { ChainLengths }
import ./wiring { Limits, Share }

pub table Shortfall | reason: Str {
  voltage           | "chains within the voltage limits can't take more"
  inputs            | "the inverter has no free input"
  power             | "the inverter can't take more power"
  target            | "the target is met"
}

// Returns how many more panels one more chain would bring in, on a face with room for `capacity`.
fn gain(capacity: Size, chains: Size, lengths: ChainLengths) -> Int {
  if (chains + 1) * lengths.shortest > capacity or lengths.shortest > lengths.longest { return 0 }
  min(capacity - chains * lengths.longest, lengths.longest)
}

// Returns none if the share fills its face. `chains_in_all` counts the chains on every face.
pub fn Shortfall.of(
  capacity: Size,
  share: Share,
  chains_in_all: Int,
  limits: Limits,
  is_target_met: Bool,
) -> Shortfall? {
  if share.panels == capacity { return none }
  if share.panels >= share.chains * limits.lengths.longest {
    if gain(capacity, share.chains, limits.lengths) <= 0 { return :voltage }
    if chains_in_all == limits.chains { return :inputs }
  }

  // A chain could be longer, or there could be one more, so the system is just large enough.
  if is_target_met { :target } else { :power }
}
