# lockstep

Keeps the peers of a shared simulation on the same tick, and renegotiates their input delay.
