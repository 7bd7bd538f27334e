part of forest

// A store is readable if it matches a forest, since every forest keeps the rules.
proof fn stays_readable(before: Forest, now: Forest, made: [Write]) {
  require now.max_depth == before.max_depth
  require every key: Text {
    now.storage(key) == storage_after(made, key, before.storage(key))
  }

  claim before.is_readable_after(made)

  prove every name, _ in now.nodes { before.can_rebuild(made, name, before.max_depth) } by {
    rebuilds_within_depth(before, now, made, name, before.max_depth)
  }
}

proof fn rebuilds_within_depth(before: Forest, now: Forest, made: [Write], name: Text, steps: Int) {
  require every key: Text {
    now.storage(key) == storage_after(made, key, before.storage(key))
  }

  require now.nodes.get(name) is some(node) and node.depth <= steps
  claim before.can_rebuild(made, name, steps)
  decreases steps

  if now.storage(name) is some(:delta(delta)) {
    rebuilds_within_depth(before, now, made, delta.base, steps - 1)
  }
}
