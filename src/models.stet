// A model once it has been read, whatever its format was.
import ./forests { Layout }
import ./packing { PackedTree }
import ./trees { FeatureCount }

pub data Ensemble { name: Text, trees: List<PackedTree> }

// All of a model's ensembles score the same rows. Either each feature has a name, or none does.
pub data Model {
  feature_count: FeatureCount,
  ensembles: List<Ensemble>,
  feature_names: List<List<u8>> = [],
} where feature_names.is_empty() or feature_names.size == feature_count

pub fn Ensemble.depths(self) -> List<Size> { @trees.map(tree => tree.depth) }

// The depth of the deepest tree.
pub fn Ensemble.depth(self) -> Size { @depths().max() else 0 }

// The layouts that the uncut trees can take.
pub fn Ensemble.layouts(self, max_slots: Size) -> List<Layout> {
  forests.layouts_for(@depths(), max_slots)
}

// The features that the splits ask about, in order, or else the first, since a row needs one.
pub fn Ensemble.features(self) -> List<u32> {
  var asked = Set<u32>()
  for tree in @trees {
    for node in tree.unpack().nodes {
      if node is :split(rule, _, _) { asked.add(rule.feature) }
    }
  }

  if asked.is_empty() { [0] } else { asked.keys().sorted() }
}
