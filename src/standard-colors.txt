# The North American 25-pair color code. For other colors, change a copy and pass it to --colors.

# The wires of the 25 pairs in each bundle, in order, as tip/ring.
[pairs]
White/Blue
White/Orange
White/Green
White/Brown
White/Slate
Red/Blue
Red/Orange
Red/Green
Red/Brown
Red/Slate
Black/Blue
Black/Orange
Black/Green
Black/Brown
Black/Slate
Yellow/Blue
Yellow/Orange
Yellow/Green
Yellow/Brown
Yellow/Slate
Violet/Blue
Violet/Orange
Violet/Green
Violet/Brown
Violet/Slate

# The wrap around each bundle. After the last one, they start again in a new super-bundle.
[bundles]
White/Blue
White/Orange
White/Green
White/Brown
White/Slate
Red/Blue
Red/Orange
Red/Green
Red/Brown
Red/Slate
Black/Blue
Black/Orange
Black/Green
Black/Brown
Black/Slate
Yellow/Blue
Yellow/Orange
Yellow/Green
Yellow/Brown
Yellow/Slate
Violet/Blue
Violet/Orange
Violet/Green
Violet/Brown

# The wrap around each super-bundle. This section may be left out.
[super-bundles]
White
Red
Black
Yellow
Violet
