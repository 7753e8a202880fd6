// The edges that a boat may not touch, kept in stretches so that a move only looks at those nearby.
import ./geometry { Bounds, Segment }

const stretch_size = 32

// Each stretch is a rectangle around the next `stretch_size` edges.
pub type Shore { pub readonly edges: List<Segment>, stretches: List<Bounds> }
  claim @stretches.size == (@edges.size + stretch_size - 1) / stretch_size
  claim every i, edge in @edges {
    @stretches[i / stretch_size].has(edge.from) and @stretches[i / stretch_size].has(edge.to)
  }

pub fn Shore.new(take edges: List<Segment>) -> Shore {
  claim result.edges == old edges

  var stretches = List<Bounds>()
  for i, edge in edges {
    invariant stretches.size == (i + stretch_size - 1) / stretch_size
    invariant every j in 0..i {
      stretches[j / stretch_size].has(edges[j].from)
        and stretches[j / stretch_size].has(edges[j].to)
    }

    if i % stretch_size == 0 { stretches.push(edge.bounds()) }
    edit stretch = stretches[i / stretch_size]
    stretch = stretch.including(edge.from).including(edge.to)
  }

  Shore { edges, stretches }
}

pub fn Shore.blocks(self, path: Segment) -> Bool {
  claim result == any edge in @edges { edge.touches(path) }

  bounds = path.bounds()
  for index, stretch in @stretches {
    invariant every i in 0..min(index * stretch_size, @edges.size) { not @edges[i].touches(path) }

    if not stretch.overlaps(bounds) { continue }
    first = index * stretch_size
    for i in first..min(first + stretch_size, @edges.size) {
      if @edges[i].touches(path) { return true }
    }
  }

  false
}
