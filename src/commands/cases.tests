// The models and rows that the commands' tests share.

pub const sample_model: [u8] = embed "../../sample/model.txt"
pub const sample_rows: [u8] = embed "../../sample/rows.csv"
pub const sample_scores = "churn,upsell\n1.5,0.125\n-0.625,0.75\n0,0.125\n0.75,0.75\n"

pub const lightgbm_model: [u8] = embed "../../test/cases/lightgbm.txt"
pub const lightgbm_classes: [u8] = embed "../../test/cases/lightgbm_classes.txt"
pub const lightgbm_outside: [u8] = embed "../../test/cases/lightgbm_outside.txt"
pub const lightgbm_categorical: [u8] = embed "../../test/cases/lightgbm_categorical.txt"

pub const xgboost_model: [u8] = embed "../../test/cases/xgboost.json"
pub const xgboost_classes: [u8] = embed "../../test/cases/xgboost_classes.json"
pub const xgboost_outside: [u8] = embed "../../test/cases/xgboost_outside.json"
pub const xgboost_bare_words: [u8] = embed "../../test/cases/xgboost_bare_words.json"
pub const xgboost_lost_tree: [u8] = embed "../../test/cases/xgboost_lost_tree.json"

pub const risk_model = """
  features 2
  ensemble risk
  tree
  0 split 0 0.5 1 2 left
  1 leaf 10
  2 split 1 2 3 4 right
  3 leaf 30
  4 leaf 40

  """

pub const risk_rows = ",9\n0.5,1\n1,\n"

// One ensemble with one tree, in which a missing feature goes all the way down to a score of 1.
pub fn chain_model(depth: Size) -> Text { "features 1\nensemble deep\n{chain_tree(depth)}" }

pub fn chain_tree(depth: Size) -> Text {
  var text = "tree\n"
  for k in 0..depth {
    text.add("{2 * k} split 0 {k} {2 * k + 1} {2 * k + 2} right\n{2 * k + 1} leaf 0\n")
  }

  text + "{2 * depth} leaf 1\n"
}

pub fn two_ensembles() -> Text {
  "features 2\nensemble prior\n{chain_tree(0)}ensemble churn\n{chain_tree(1)}{chain_tree(3)}"
}
