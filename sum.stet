// Linear sums over a record's numbers and lengths.

import big
import ./value { Measure, Record, measure_in }

// A term counts as 0 if its field is absent or of another kind, so a sum always has a value.
pub data Term { times: big.Integer, measure: Measure, field: Text }

pub data Sum { terms: List<Term>, constant: big.Integer }

pub fn Sum.of_int(n: Int) -> Sum {
  claim result.terms.size == 0 and result.constant.value() == n

  Sum { terms: [], constant: big.Integer.from_int(n) }
}

pub fn Sum.of_field(measure: Measure, field: Str) -> Sum {
  claim every record: Record {
    result.value_in(record) == measure_in(measure, record, field)
  }

  Sum {
    terms: [Term { times: big.Integer.from_int(1), measure, field }],
    constant: big.Integer.from_int(0),
  }
}

// Adds up sums. The result has its terms in order, with no repeats and no zeros, so that two
// spellings of one sum compare equal.
pub fn Sum.of_all(take parts: List<Sum>) -> Sum {
  var terms = List<Term>(), constant = big.Integer.from_int(0)
  for part in take parts {
    constant = constant.add(part.constant)
    terms.append(take part.terms)
  }

  Sum { terms: collected(terms), constant }
}

fn collected(take terms: List<Term>) -> List<Term> {
  terms.sort_by(term => (term.field[..], Int(term.measure)))
  var merged = List<Term>()
  for term in take terms {
    if edit merged.last() is some(last) and last.is_like(term) {
      last.times = last.times.add(term.times)
    } else {
      merged.push(term)
    }
  }

  merged.retain(term => not term.times.is_zero())
  merged
}

pub fn Term.is_like(self, other: Term) -> Bool {
  @measure == other.measure and @field == other.field
}

pub fn Sum.plus(take self, n: big.Integer) -> Sum {
  Sum { terms: take @terms, constant: @constant.add(n) }
}

pub fn Sum.scaled(self, factor: big.Integer) -> Sum {
  Sum {
    terms: @terms.map(term => Term { ..term, times: term.times.mul(factor) }),
    constant: @constant.mul(factor),
  }
}

pub fn Sum.negated(self) -> Sum { @scaled(big.Integer.from_int(-1)) }

pub fn Sum.has_opposite_terms(self, other: Sum) -> Bool {
  if @terms.size != other.terms.size { return false }
  for at, term in @terms {
    twin = other.terms[at]
    if term.times.negative == twin.times.negative or not term.is_like(twin) { return false }
    if term.times.magnitude != twin.times.magnitude { return false }
  }

  true
}

pub fn Sum.total(self, record: Record) -> big.Integer {
  var total = @constant
  for term in @terms {
    total = total.add(term.times.mul(term.measure.of_field(record, term.field)))
  }

  total
}

pub spec fn Sum.value_in(self, record: Record) -> Int {
  @terms.sum(term => term.value_in(record)) + @constant.value()
}

pub spec fn Term.value_in(self, record: Record) -> Int {
  @times.value() * measure_in(@measure, record, @field)
}
