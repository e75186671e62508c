// Finds the divisors of a polynomial that could be a cyclic check's generator.
import ./poly { Poly, gcd }

// An irreducible polynomial, and how many times it divides.
data Factor { prime: Poly, count: Size }

// Returns each divisor that has this degree and a constant term, or none if there are more than
// `max_count` of them.
pub fn divisors(poly: Poly, degree: Size, max_count: Size) -> List<Poly>? {
  require not poly.is_zero()

  factors = small_factors(poly, degree)
  ways = count_products(factors, degree, max_count + 1)
  if ways[0][degree] > max_count { return none }

  // A partial product is only kept if the factors that are left can bring it to the right degree.
  var products: List<Poly> = if ways[0][degree] > 0 { [Poly.of(1)] } else { [] }
  for at, factor in factors {
    var extended = List<Poly>()
    for start in take products {
      var product = start
      for _ in 0..=factor.count {
        if product.degree() > degree { break }
        if ways[at + 1][degree - product.degree()] > 0 { extended.push(product) }
        product = product.times(factor.prime)
      }
    }

    products = extended
  }

  products
}

// Item [at][d] counts the products of factors[at..] that have degree d, as far as `enough`.
fn count_products(factors: [Factor], degree: Size, enough: Size) -> List<List<Int>> {
  var ways = List.filled(factors.size + 1, List.filled(degree + 1, 0))
  ways[factors.size][0] = 1
  for at, factor in reverse factors {
    step = factor.prime.degree()
    for d in 0..=degree {
      var count = 0
      for used in 0..=min(factor.count, d / step) { count += ways[at + 1][d - used * step] }
      ways[at][d] = min(count, enough)
    }
  }

  ways
}

// Returns the irreducible factors of up to this degree, apart from x.
//
// x^(2^d) + x is the product of all irreducible polynomials whose degree divides d. Those of lower
// degree have been divided out by then, so a gcd with it picks out those of degree d.
fn small_factors(poly: Poly, max_degree: Size) -> List<Factor> {
  x = Poly.power(1)
  var rest = poly.without_x(), x_power = x, factors = List<Factor>()
  for degree in 1..=max_degree {
    if rest.degree() < 2 * degree {
      if 0 < rest.degree() <= max_degree { factors.push(Factor { prime: rest, count: 1 }) }
      break
    }

    x_power = x_power.squared().modulo(rest)
    for prime in split(gcd(copy rest, x_power.plus(x)), degree) {
      var count = 0
      while rest.divided_by(prime) is some(quotient) {
        rest = quotient
        count += 1
      }

      factors.push(Factor { prime, count })
    }
  }

  factors
}

// Splits a product of different irreducible polynomials, which all have this degree.
//
// Modulo each of them, the trace of x^n is 0 or 1, so a gcd with the trace sorts them in two. For
// any two, some n below twice their degree gives different traces, so no luck is needed.
fn split(product: Poly, degree: Size) -> List<Poly> {
  if product.degree() == 0 { return [] }
  if product.degree() == degree { return [product] }
  for n in 1..2 * degree {
    part = gcd(copy product, trace_of(Poly.power(n), degree, product))
    if 0 < part.degree() < product.degree() {
      other = product.divided_by(part) else panic("a gcd divides its arguments")
      return split(part, degree) + split(other, degree)
    }
  }

  panic("some trace tells any two irreducible polynomials apart")
}

// Returns t + t^2 + t^4 + ..., with `degree` terms.
fn trace_of(t: Poly, degree: Size, modulus: Poly) -> Poly {
  var term = t.modulo(modulus), total = Poly.of(0)
  for _ in 0..degree {
    total = total.plus(term)
    term = term.squared().modulo(modulus)
  }

  total
}
