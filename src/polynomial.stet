// A quantity that changes smoothly with time.

// `terms[i]` multiplies the time to the power of i.
pub data Polynomial<n> { terms: [F64; n] }

pub fn Polynomial.at<n>(self, time: F64) -> F64 {
  var sum = 0.0
  for _, term in reverse @terms { sum = sum * time + term }
  sum
}

pub fn Polynomial.derivative<n>(self) -> Polynomial<n> {
  var terms = [0.0; n]
  for i in 1..n { terms[i - 1] = F64(i) * @terms[i] }
  Polynomial { terms }
}

// Returns a size that it doesn't exceed between `-time` and `time`.
pub fn Polynomial.limit<n>(self, time: F64) -> F64 {
  var sum = 0.0
  for _, term in reverse @terms { sum = sum * time.abs() + term.abs() }
  sum
}

expect Polynomial { terms: [1.0, -2.0, 3.0] }.at(10.0) == 281.0
expect Polynomial { terms: [1.0, -2.0, 3.0] }.derivative().terms == [-2.0, 6.0, 0.0]
expect Polynomial { terms: [1.0, -2.0, 3.0] }.limit(each(-10.0, 10.0)) == 321.0
