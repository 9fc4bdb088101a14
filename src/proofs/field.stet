// Facts about the multiples of a prime, and why the word-sized arithmetic gives true residues.
part of field

pub proof fn Field.multiple(self, times: Int) { claim @divides(times * @prime) }

pub proof fn Field.small_multiple(self, number: Int) {
  about @divides(number)

  require -@prime < number < @prime

  claim @divides(number) == (number == 0)
}

pub proof fn Field.multiples_add(self, a_times: Int, a: Int, b_times: Int, b: Int) {
  require @divides(a), @divides(b)
  claim @divides(a_times * a + b_times * b)
}

pub spec fn Field.is_inverse(self, inverse: u64, number: Int) -> Bool {
  @divides(number * inverse - 1)
}

pub spec fn Field.has_inverse(self, number: Int) -> Bool {
  any inverse: u64 { @is_inverse(inverse, number) }
}

pub proof fn Field.cancel(self, factor: Int, number: Int) {
  require @has_inverse(factor), @divides(factor * number)
  claim @divides(number)
}

proof fn Multiplier.estimate_is_close(self, residue: u64, quotient: Int) {
  require quotient == @ratio * residue / (1 << 64)
  claim 0 <= @factor * residue - quotient * @field.prime < 2 * @field.prime

  ratio_error = @factor * (1 << 64) - @ratio * @field.prime
  quotient_error = @ratio * residue - quotient * (1 << 64)
  prove 0 <= ratio_error * residue < @field.prime * (1 << 64)
  prove 0 <= quotient_error * @field.prime < @field.prime * (1 << 64)
}

proof fn low_words_are_enough(a: u64, b: u64, c: u64, d: u64) {
  require 0 <= a * b - c * d < 1 << 64
  claim a *% b -% c *% d == a * b - c * d
}
