// A copy of a vertex is in no tile. A link gives it its original's position once that's blended, so
// no rounding can part the two.

import ./block { Layout }

pub data Link { vertex: u32, original: u32 }

pub spec fn stay_below(links: [Link], limit: Int) -> Bool {
  every link in links { link.vertex < limit and link.original < limit }
}

// Returns none if a link names a vertex that the block lacks.
pub fn read_all(bytes: [u8], layout: Layout) -> List<Link>? {
  require layout.patches_at() <= bytes.size

  claim never panics
  claim if result is some(links) {
    links.size == layout.link_count and stay_below(links, layout.vertex_count)
  }

  var links = List<Link>()
  for index in 0..layout.link_count {
    at = layout.links_at() + 4 + 8 * index
    link = Link { vertex: bytes.load_le32(at), original: bytes.load_le32(at + 4) }
    if max(link.vertex, link.original) >= layout.vertex_count { return none }
    links.push(link)
  }

  links
}

// The vertex whose position a vertex ends up with. Only a forged block has a chain of links.
pub spec fn original_of(links: [Link], vertex: Int) -> Int {
  claim result == vertex or any link in links { result == link.original }

  last = links.last() else return vertex
  original_of(links[..links.size - 1], if last.vertex == vertex { last.original } else { vertex })
}

// Gives each copy its original's item.
pub fn follow<T: Plain>(links: [Link], edit items: [T]) {
  proved require stay_below(links, items.size)

  claim never panics
  claim every vertex, item in items { identical(item, (old items)[original_of(links, vertex)]) }

  for link in links { items[link.vertex] = items[link.original] }
}
