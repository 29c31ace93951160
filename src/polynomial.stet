// A quantity that changes smoothly with time.

// `terms[i]` multiplies the time to the power of i.
pub data Polynomial<n> { terms: [F64; n] }

pub fn Polynomial.at<n>(self, time: F64) -> F64 {
  var sum = 0.0
  for _, term in reverse @terms { sum = sum * time + term }
  sum
}

expect Polynomial { terms: [1.0, -2.0, 3.0] }.at(10.0) == 281.0
