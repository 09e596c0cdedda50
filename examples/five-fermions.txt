# Five left-handed fermions that feel only the new force.
limit 20
particle x copies 5
sum charges  # the gravitational anomaly
sum cubes    # the cubic anomaly
