Product;Next Due Date
VPS 2;20/01/2028
Control panel;15/03/2027
