tree
version=v4
num_class=1
num_tree_per_iteration=1
label_index=0
max_feature_idx=2
objective=regression
feature_names=rate calls bill
feature_infos=[-5:100] [-5:100] [-5:100]
tree_sizes=300 285

Tree=0
num_leaves=3
num_cat=0
split_feature=0 1
split_gain=1.5 1.5
threshold=0.15000000000000002 2.5
decision_type=10 8
left_child=1 -1
right_child=-2 -3
leaf_value=1 2 3
leaf_weight=20 20 20
leaf_count=20 20 20
internal_value=0 0
internal_weight=40 40
internal_count=40 40
is_linear=0
shrinkage=1


Tree=1
num_leaves=2
num_cat=1
split_feature=1
split_gain=1.5
threshold=0
decision_type=1
left_child=-1
right_child=-2
leaf_value=10 20
leaf_weight=20 20
leaf_count=20 20
internal_value=0
internal_weight=40
internal_count=40
cat_boundaries=0 1
cat_threshold=6
is_linear=0
shrinkage=1


end of trees

feature_importances:
rate=2

parameters:
[boosting: gbdt]
[num_leaves: 31]

end of parameters

pandas_categorical:null
