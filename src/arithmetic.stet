// Facts of plain arithmetic that the proofs use.
import big { exponents_add, power }

// Two numbers compare the same once the powers of ten that they share are canceled.
pub proof fn shared_powers_cancel(left: Int, m: Int, right: Int, n: Int) {
  claim (left * power(10, m) * power(10, -n) >= right * power(10, n) * power(10, -m))
    == (left * power(10, m - n) >= right * power(10, n - m))

  shared = min(max(m, 0) + max(-n, 0), max(n, 0) + max(-m, 0))
  exponents_add(10, max(m, 0), max(-n, 0))
  exponents_add(10, max(n, 0), max(-m, 0))
  exponents_add(10, max(m - n, 0), shared)
  exponents_add(10, max(n - m, 0), shared)
  prove power(10, m) * power(10, -n) == power(10, m - n) * power(10, shared)
  prove power(10, n) * power(10, -m) == power(10, n - m) * power(10, shared)
}

// If a/b < c/d <= e/f, then a/b < e/f.
pub proof fn below_is_transitive(a: Int, b: Int, c: Int, d: Int, e: Int, f: Int) {
  require b > 0 and d > 0 and f > 0
  claim if a * d < c * b and c * f <= e * d { a * f < e * b }
}
