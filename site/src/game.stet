// The game in progress.
import ./rules/garden { Garden }

pub var current = Garden()
