# primes.asm, with a quicker is_prime.

fn main
  call count_primes
  push r0
  set r1, 24
  call fibonacci
  pop r1
  add r0, r0, r1
  ret

# Leaves the number of primes below 5,000 in r0.
fn count_primes
  set r4, 0
  set r1, 2
next:
  call is_prime
  add r4, r4, r0
  add r1, r1, 1
  jlt r1, 5000, next
  set r0, r4
  ret

# Sets r0 to 1 if r1 is prime, or else to 0. It stops at the square root.
fn is_prime
  set r0, 1
  set r2, 2
try:
  mul r3, r2, r2
  jlt r1, r3, end
  rem r3, r1, r2
  add r2, r2, 1
  jne r3, 0, try
  set r0, 0
end:
  ret

# Sets r0 to Fibonacci number r1.
fn fibonacci
  set r0, r1
  jlt r1, 2, end
  push r1
  sub r1, r1, 1
  call fibonacci
  pop r1
  push r0
  sub r1, r1, 2
  call fibonacci
  pop r1
  add r0, r0, r1
end:
  ret
