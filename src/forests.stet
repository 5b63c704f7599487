// A union-find forest, which keeps track of the nodes that have been joined.

// A node is deeper than its parent, which shows that the parents never go round in a circle.
spec data Depths { of: List<Int> }

pub type Forest {
  // A root is its own parent.
  parents: List<Int>,
  // The root of each node's tree.
  pub readonly roots: ProofOnly<List<Int>>,
  depths: ProofOnly<Depths>,
}
  claim @roots.size == @parents.size and @depths.of.size == @parents.size
  claim every root in @roots { 0 <= root < @roots.size and @parents[root] == root }
  claim every depth in @depths.of { depth >= 0 }
  claim every node, parent in @parents {
    0 <= parent < @parents.size
      and @roots[parent] == @roots[node]
      and if parent == node { @roots[node] == node } else { @depths.of[parent] < @depths.of[node] }
  }

pub fn Forest.new(size: Size) -> Forest {
  claim result.roots.size == size and every node, root in result.roots { root == node }
  claim never panics
  claim terminates

  parents = List.filled_by(size, node => node)
  Forest { roots: proof_only(parents), depths: proof_only(Depths { of: parents }), parents }
}

pub fn Forest.size(self) -> Int { @parents.size }

// It halves the path as it goes.
pub fn Forest.find_root(edit self, start: Int) -> Int {
  proved require 0 <= start < @roots.size
  claim @roots == old @roots and result == @roots[start]
  claim 0 <= result < @roots.size and @roots[result] == result
  claim never panics
  claim terminates

  var node = start
  while @parents[node] != node {
    decreases @depths.of[node]

    grandparent = @parents[@parents[node]]
    @parents[node] = grandparent
    node = grandparent
  }

  node
}

// Puts one root's tree under another root. They may be the same.
pub fn Forest.join(edit self, child: Int, parent: Int) {
  proved require @roots.get(child) == child and @roots.get(parent) == parent
  claim @roots.size == (old @roots).size
  claim every node, root in old @roots {
    @roots[node] == if root == child { parent } else { root }
  }

  claim never panics
  claim terminates

  @depths = proof_only(
    Depths {
      of: range_list(0, @roots.size).map(
        node => @depths.of[node] + if @roots[node] == child { @depths.of[parent] + 1 } else { 0 }
      ),
    }
  )
  @roots = proof_only(@roots.map(root => if root == child { parent } else { root }))
  @parents[child] = parent
}
