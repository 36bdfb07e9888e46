// Inputs that several modules' tests share.
import ./limits { Limits }

pub const limits_text: Str = embed "../examples/county.limits"

pub fn county_limits() -> Limits { limits.parse(limits_text) }
