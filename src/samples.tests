// Trees and rows for the tests of several modules.
import ./trees { Node, Rule, Side, Tree }

pub fn split(feature: u32, threshold: F32, left: Int, right: Int, missing: Side = :left) -> Node {
  :split(Rule { feature, threshold, missing }, left, right)
}

// A tree of depth 2 for rows of two features, with leaf 1 above the last level.
pub fn lopsided() -> Tree {
  Tree([split(0, 0.5, 1, 2), :leaf(10.0), split(1, 2.0, 3, 4, :right), :leaf(30.0), :leaf(40.0)], 2)
}
