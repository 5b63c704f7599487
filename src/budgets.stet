// Limits how long a search runs before it lets another take a turn.

// How many more steps the search may take.
pub data Budget { left: Int } where left >= 0

pub fn Budget.spend(edit self, steps: Int) {
  proved require steps >= 0

  @left -= min(steps, @left)
}
