# A new force X beside one family of the Standard Model, with a right-handed neutrino and a Higgs.
# Every field is written as left-handed, and Y is the hypercharge.
limit 4

particle Q multiplicity 6
particle u multiplicity 3
particle d multiplicity 3
particle L multiplicity 2
particle e
particle N
scalar H

sum charges: Q + u + d                           # SU(3)² X
sum charges: Q + L                               # SU(2)² X
sum charges: 1/36 Q + 4/9 u + 1/9 d + 1/4 L + e  # Y² X
sum charges                                      # gravity² X
sum squares: 1/6 Q - 2/3 u + 1/3 d - 1/2 L + e   # Y X²
sum cubes                                        # X³

allow: Q + u + H  # the up quark's mass
allow: Q + d - H  # the down quark's, from the Higgs's conjugate
allow: L + e - H  # the electron's
forbid: N + N     # no bare Majorana mass
