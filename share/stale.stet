// What a rancher is told if a swap has changed since they looked. The page may notice that first.
pub const stale_swap =
  "These bulls' records or flags have changed since you saw them. Look again before you decide."
