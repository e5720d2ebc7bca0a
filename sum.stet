// Linear sums over a record's numbers and lengths.

import big
import ./value { Measure, Record, measure_in }

// A term counts as 0 if its field is absent or of another kind, so a sum always has a value.
pub data Term { times: big.Integer, measure: Measure, field: Text }

pub data Sum { terms: List<Term>, constant: big.Integer }

internal fn Sum.of_int(n: Int) -> Sum {
  claim result.terms.size == 0 and result.constant.value() == n

  Sum { terms: [], constant: big.Integer.from_int(n) }
}

internal fn Sum.of_field(measure: Measure, field: Str) -> Sum {
  claim every record: Record {
    result.value_in(record) == measure_in(measure, record, field)
  }

  claim every name: Text {
    if result.mentions(name) { name == field }
  }

  Sum {
    terms: [Term { times: big.Integer.from_int(1), measure, field }],
    constant: big.Integer.from_int(0),
  }
}

// Adds up sums. The result has its terms in order, with no repeats and no zeros, so that two
// spellings of one sum compare equal.
internal fn Sum.of_all(take parts: List<Sum>) -> Sum {
  claim every record: Record {
    result.value_in(record) == (old parts).sum(part => part.value_in(record))
  }

  claim every name: Text {
    if result.mentions(name) {
      any part in old parts { part.mentions(name) }
    }
  }

  var terms = List<Term>(), constant = big.Integer.from_int(0)
  for at, part in take parts {
    invariant every record: Record {
      total_of(terms, record) + constant.value()
        == (old parts)[..at].sum(each => each.value_in(record))
    }

    constant = constant.add(part.constant)
    terms.append(take part.terms)
  }

  Sum { terms: collected(terms), constant }
}

fn collected(take terms: List<Term>) -> List<Term> {
  claim every record: Record { total_of(result, record) == total_of(old terms, record) }
  claim every name: Text {
    if has_term(result, name) { has_term(old terms, name) }
  }

  terms.sort_by(term => (term.field[..], Int(term.measure)))
  var merged = List<Term>()
  spec sorted = terms
  for at, term in take terms {
    invariant every name: Text {
      if has_term(merged, name) { has_term(sorted, name) }
    }

    invariant every record: Record { total_of(merged, record) == total_of(sorted[..at], record) }

    if edit merged.last() is some(last) and last.is_like(term) {
      last.times = last.times.add(term.times)
    } else {
      merged.push(term)
    }
  }

  merged.retain(term => not term.times.is_zero())
  merged
}

pub fn is_negative(n: big.Integer) -> Bool {
  claim result == (n.value() < 0)

  n.compare(big.Integer.from_int(0)) < 0
}

internal fn Term.is_like(self, other: Term) -> Bool {
  @measure == other.measure and @field == other.field
}

internal fn Sum.plus(take self, n: big.Integer) -> Sum {
  claim every record: Record {
    result.value_in(record) == (old self).value_in(record) + n.value()
  }

  claim result.terms == old @terms

  Sum { terms: take @terms, constant: @constant.add(n) }
}

internal fn Sum.scaled(self, factor: big.Integer) -> Sum {
  claim every record: Record {
    result.value_in(record) == @value_in(record) * factor.value()
  }

  claim every name: Text {
    if result.mentions(name) { @mentions(name) }
  }

  var terms = List<Term>()
  for at, term in @terms {
    invariant every record: Record {
      total_of(terms, record) == total_of(@terms[..at], record) * factor.value()
    }

    terms.push(term.scaled(factor))
  }

  Sum { terms, constant: @constant.mul(factor) }
}

fn Term.scaled(self, factor: big.Integer) -> Term {
  claim every record: Record {
    result.value_in(record) == @value_in(record) * factor.value()
  }

  claim result.field == @field

  Term { ..self, times: @times.mul(factor) }
}

internal fn Sum.negated(self) -> Sum {
  claim every record: Record { result.value_in(record) == -@value_in(record) }
  claim every name: Text {
    if result.mentions(name) { @mentions(name) }
  }

  @scaled(big.Integer.from_int(-1))
}

internal fn Sum.has_opposite_terms(self, other: Sum) -> Bool {
  claim every record: Record {
    if result { total_of(@terms, record) == -total_of(other.terms, record) }
  }

  if @terms.size != other.terms.size { return false }
  for at, term in @terms {
    twin = other.terms[at]
    if term.times.negative == twin.times.negative or not term.is_like(twin) { return false }
    if term.times.magnitude != twin.times.magnitude { return false }
  }

  true
}

pub fn Sum.total(self, record: Record) -> big.Integer {
  claim result.value() == @value_in(record)

  var total = @constant
  for term in @terms {
    total = total.add(term.times.mul(term.measure.of_field(record, term.field)))
  }

  total
}

pub spec fn Sum.value_in(self, record: Record) -> Int {
  total_of(@terms, record) + @constant.value()
}

pub spec fn Term.value_in(self, record: Record) -> Int {
  @times.value() * measure_in(@measure, record, @field)
}

pub spec fn total_of(terms: [Term], record: Record) -> Int {
  terms.sum(term => term.value_in(record))
}

pub spec fn Sum.mentions(self, field: Str) -> Bool { has_term(@terms, field) }

spec fn has_term(terms: [Term], field: Str) -> Bool {
  any term in terms { term.field == field }
}
