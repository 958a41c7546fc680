# Columns: months as a customer, support calls, monthly bill
features 3

ensemble churn
tree
0 split 0 12 1 2 left
1 split 1 3 3 4 left
2 leaf -0.5
3 leaf 0.25
4 leaf 1
tree
0 split 2 79.5 1 2 right
1 leaf -0.125
2 leaf 0.5

ensemble upsell
tree
0 split 2 40 1 2 left
1 leaf 0.75
2 leaf 0.125
