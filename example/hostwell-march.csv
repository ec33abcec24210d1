Product;Next Due Date;Price
VPS 2;20/01/2028;
Control panel;15/04/2027;12.50
