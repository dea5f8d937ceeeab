import random

// The claims take `Binary.of` on trust.
test "a float is exactly its digits, shifted" (seed: u32) {
  var rng = random.new(seed)
  drawn = (1.0 + rng.float()).ldexp(rng.between(-1074, 1023))
  least_normal = F64.smallest_normal()
  edges = [0.0, -0.0, 5e-324, least_normal.nextafter(0.0), least_normal, 0.1, F64.max_value()]
  for number in edges[..] + [drawn] {
    Binary { digits, shift } = Binary.of(number)
    expect digits < 1 << 53 and F64(digits).ldexp(shift - 1074) == number
  }
}
