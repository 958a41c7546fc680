tree
version=v4
num_class=3
num_tree_per_iteration=3
label_index=0
max_feature_idx=1
objective=multiclass num_class:3
feature_names=Column_0 Column_1
feature_infos=[-5:100] [-5:100]
tree_sizes=250 252 222 276 253 255

Tree=0
num_leaves=2
num_cat=0
split_feature=0
split_gain=1.5
threshold=1.5
decision_type=2
left_child=-1
right_child=-2
leaf_value=1 2
leaf_weight=20 20
leaf_count=20 20
internal_value=0
internal_weight=40
internal_count=40
is_linear=0
shrinkage=1


Tree=1
num_leaves=2
num_cat=0
split_feature=1
split_gain=1.5
threshold=1.5
decision_type=2
left_child=-1
right_child=-2
leaf_value=10 20
leaf_weight=20 20
leaf_count=20 20
internal_value=0
internal_weight=40
internal_count=40
is_linear=0
shrinkage=1


Tree=2
num_leaves=1
num_cat=0
split_feature=
split_gain=
threshold=
decision_type=
left_child=
right_child=
leaf_value=-1
leaf_weight=
leaf_count=
internal_value=
internal_weight=
internal_count=
is_linear=0
shrinkage=1


Tree=3
num_leaves=2
num_cat=0
split_feature=1
split_gain=1.5
threshold=1.0000000000000001e+300
decision_type=10
left_child=-1
right_child=-2
leaf_value=0.25 0.5
leaf_weight=20 20
leaf_count=20 20
internal_value=0
internal_weight=40
internal_count=40
is_linear=0
shrinkage=1


Tree=4
num_leaves=2
num_cat=0
split_feature=0
split_gain=1.5
threshold=-3
decision_type=2
left_child=-1
right_child=-2
leaf_value=100 200
leaf_weight=20 20
leaf_count=20 20
internal_value=0
internal_weight=40
internal_count=40
is_linear=0
shrinkage=1


Tree=5
num_leaves=2
num_cat=0
split_feature=0
split_gain=1.5
threshold=3
decision_type=8
left_child=-1
right_child=-2
leaf_value=-0.5 -0.25
leaf_weight=20 20
leaf_count=20 20
internal_value=0
internal_weight=40
internal_count=40
is_linear=0
shrinkage=1


end of trees

feature_importances:
Column_0=2

parameters:
[boosting: gbdt]
[num_leaves: 31]

end of parameters

pandas_categorical:null
