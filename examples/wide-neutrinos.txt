# Three families with small charges, and right-handed neutrinos whose charges may be large.
limit 100

particle Q multiplicity 6 copies 3 limit 1
particle u multiplicity 3 copies 3 limit 1
particle d multiplicity 3 copies 3 limit 1
particle L multiplicity 2 copies 3 limit 1
particle e copies 3 limit 1
particle N copies 3

sum charges: Q + u + d                           # SU(3)² X
sum charges: Q + L                               # SU(2)² X
sum charges: 1/36 Q + 4/9 u + 1/9 d + 1/4 L + e  # Y² X
sum charges                                      # gravity² X
sum squares: 1/6 Q - 2/3 u + 1/3 d - 1/2 L + e   # Y X²
sum cubes                                        # X³

forbid: N + N                                    # no Majorana mass
