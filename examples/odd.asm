# Counts the odd numbers below 100,000, and leaves the count in r0.
fn main
next:
  call is_odd
  add r0, r0, r2
  add r1, r1, 1
  jlt r1, 100000, next
  ret

# Sets r2 to 1 if r1 is odd, or else to 0.
fn is_odd
  rem r2, r1, 2
  ret
