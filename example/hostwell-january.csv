Product;Next Due Date
VPS 2;20/01/2027
Control panel;15/02/2027
