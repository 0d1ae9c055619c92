// Keeps the requests that count in the order that they were made, so that the oldest can fade.

import ./nodes { Node }

// Some requests in a row for the sequence that ends at one node.
pub data Batch { end: Node, count: Size }

pub type Recent { batches: Deque<Batch> = Deque(), pub readonly size: Size = 0 }
  claim every batch in @batches.items() { batch.count > 0 }
  claim @size == @ends().size

pub fn Recent.new() -> Recent { Recent {} }

pub fn Recent.push(edit self, end: Node, count: Size) {
  proved require count > 0 and @size + count <= Size.largest()
  claim @ends() == (old self).ends() + repeated(end, count)

  @size += count
  if edit @batches.last() is some(last) and last.end == end {
    spec earlier = (old @batches).items()[..(old @batches).size - 1]
    spec was = last.count
    last.count += count

    // These steps keep the proof short enough for an importer's release to find it again.
    prove (old self).ends() == ends_of(earlier) + repeated(end, was)
    prove @batches.items() == earlier + [Batch { end, count: was + count }]
  } else {
    @batches.push_back(Batch { end, count })
  }
}

// Takes out the oldest batch, or just `most` of its requests if it has more.
pub fn Recent.take_oldest(edit self, most: Size) -> Batch {
  proved require 0 < most <= @size
  claim 0 < result.count <= most
  claim (old self).ends() == repeated(result.end, result.count) + @ends()

  oldest = @batches.pop_front() else panic("every request is in a batch")
  count = min(oldest.count, most)
  if count < oldest.count {
    @batches.push_front(Batch { ..oldest, count: oldest.count - count })
  }

  @size -= count
  Batch { ..oldest, count }
}

// The node that each request ends at, with the oldest first.
pub spec fn Recent.ends(self) -> List<Node> { ends_of(@batches.items()) }

spec fn ends_of(batches: [Batch]) -> List<Node> {
  batches.flat_map(batch => repeated(batch.end, batch.count))
}

pub spec fn repeated(end: Node, count: Int) -> List<Node> {
  claim result.size == max(count, 0) and every node in result { node == end }

  range_list(0, count).map(_ => end)
}
