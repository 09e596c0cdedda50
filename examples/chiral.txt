# Five left-handed fermions, none of which can have a bare mass.
limit 20
particle x copies 5
sum charges
sum cubes
forbid: x + x  # no zero, and no opposite pair
