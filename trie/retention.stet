// What a trie keeps track of so that old requests can fade, and old steps be forgotten. The trie
// tells it what happens whether or not there's a window, and without one it keeps nothing.

import ../checkpoints { Window }
import ./nodes { Node, root }
import ./recent { Batch, Recent, repeated }

pub type Retention = forever | windowed(Windowed)

pub type Windowed {
  size: Window,
  recent: Recent = Recent.new(),
  last_recorded: Node = root,  // Where the latest sequence ends.
  // The nodes that may not be needed any more, so that forgetting doesn't have to search for them.
  loose_ends: Set<Node> = Set(),
}
  claim @recent.size <= @size

pub fn Retention.new(window: Window?) -> Retention {
  claim result.window() == window and result.ends().is_empty() and result.last_recorded() == root

  if window is some(size) { :windowed(Windowed { size }) } else { :forever }
}

pub fn Retention.window(self) -> Window? {
  if self is :windowed(kept) { kept.size } else { none }
}

// Notes where the latest sequence ends. The one before it may not be needed any more.
pub fn Retention.note_recording(edit self, end: Node) {
  claim @window() == (old self).window() and @ends() == (old self).ends()
  claim @last_recorded() == if @window() is none { root } else { end }
  claim @keeps_loose_ends_of(old self) and @has_noted((old self).last_recorded())

  if edit self is :windowed(kept) { kept.loose_ends.add(replace(edit kept.last_recorded, end)) }
}

// Notes that a node has lost a state, a request or a child, and so may not be needed any more.
pub fn Retention.note_loose_end(edit self, node: Node) {
  claim @only_loosened(old self) and @has_noted(node)

  if edit self is :windowed(kept) { kept.loose_ends.add(node) }
}

// Notes some requests in a row for the sequence that ends at a node.
pub fn Retention.note_requests(edit self, end: Node, count: Size) {
  proved require count > 0 and @excess(count) <= 0
  claim @window() is none or @ends() == (old self).ends() + repeated(end, count)
  claim @only_requests_differ(old self)

  if edit self is :windowed(kept) { kept.recent.push(end, count) }
}

// Returns how many requests have to fade before `count` more fit. That's 0 or less if they fit.
pub fn Retention.excess(self, count: Size) -> Int {
  claim result == if @window() is some(size) { @ends().size + count - size } else { 0 }

  if self is :windowed(kept) { kept.recent.size + count - kept.size } else { 0 }
}

// Takes out the oldest batch of requests, or just `most` of them if it has more.
pub fn Retention.take_oldest(edit self, most: Size) -> Batch {
  proved require 0 < most <= @ends().size
  claim 0 < result.count <= most
  claim (old self).ends() == repeated(result.end, result.count) + @ends()
  claim @only_requests_differ(old self)

  if edit self is :windowed(kept) { return kept.recent.take_oldest(most) }
  panic("only a window has requests to fade")
}

pub fn Retention.next_loose_end(self) -> Node? {
  claim (result is none) == (@loose_end_count() == 0)
  claim if result is some(node) { @is_loose(node) }

  :windowed(kept) = self else return none
  if kept.loose_ends.is_empty() { none } else { kept.loose_ends.key_at(kept.loose_ends.size - 1) }
}

// Takes a node off the loose ends, and returns whether it may be forgotten. The end of the latest
// sequence may not.
pub fn Retention.release(edit self, node: Node) -> Bool {
  proved require @is_loose(node)
  claim result == (node != @last_recorded()) and @only_loose_ends_differ(old self)
  claim @loose_end_count() == (old self).loose_end_count() - 1
  claim every other: Node {
    other == node or @is_loose(other) == (old self).is_loose(other)
  }

  if edit self is :windowed(kept) {
    kept.loose_ends.swap_remove(node)
    node != kept.last_recorded
  } else {
    false
  }
}

// The terms below are opaque, and the methods above claim all that they do to them. That keeps the
// cases of a Retention out of the trie's proofs, which an importer's release has to find again.

// The node that each request in the window ends at, with the oldest first.
pub spec fn Retention.ends(self) -> List<Node> {
  opaque

  claim result.size <= (@window() else 0)

  if self is :windowed(kept) { kept.recent.ends() } else { [] }
}

pub spec fn Retention.last_recorded(self) -> Node {
  opaque
  if self is :windowed(kept) { kept.last_recorded } else { root }
}

pub spec fn Retention.is_loose(self, node: Node) -> Bool {
  opaque

  claim if result { @window() is not none and @loose_end_count() > 0 }

  self is :windowed(kept) and kept.loose_ends.has(node)
}

pub spec fn Retention.loose_end_count(self) -> Int {
  opaque

  claim result >= 0

  if self is :windowed(kept) { kept.loose_ends.size } else { 0 }
}

// Whether a node is among the loose ends, if there's a window to keep any.
pub spec fn Retention.has_noted(self, node: Node) -> Bool { @window() is none or @is_loose(node) }

pub spec fn Retention.keeps_loose_ends_of(self, before: Retention) -> Bool {
  every node: Node { @is_loose(node) or not before.is_loose(node) }
}

pub spec fn Retention.only_loose_ends_differ(self, before: Retention) -> Bool {
  @window() == before.window()
    and @ends() == before.ends()
    and @last_recorded() == before.last_recorded()
}

pub spec fn Retention.only_loosened(self, before: Retention) -> Bool {
  @only_loose_ends_differ(before) and @keeps_loose_ends_of(before)
}

pub spec fn Retention.only_requests_differ(self, before: Retention) -> Bool {
  @window() == before.window()
    and @last_recorded() == before.last_recorded()
    and @keeps_loose_ends_of(before)
}
