// The shapes of graph that several scripts use.

import random
import readytasks { Task }

pub fn numbered(prefix: Str, count: Size) -> List<Text> {
  List.filled_by(count, at => "{prefix} {at}")
}

// Each task waits for the one before it.
pub fn in_a_chain(names: [Text]) -> List<Task> {
  List.filled_by(names.size, at => Task { name: names[at], after: names[max(0, at - 1)..at] })
}

// Each task is named by its position, and waits for up to three of the `span` before it.
pub fn random_graph(edit rng: random.Rng, size: Size, span: Size) -> List<Task> {
  List.filled_by(size, at => Task {
    name: "{at}",
    after: List.filled_by(min(at, 3), _ => "{at - 1 - rng.below(min(at, span))}"),
  })
}
