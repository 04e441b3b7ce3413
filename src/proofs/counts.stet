// Facts about counting that the career's proofs use.
part of career

proof fn count_at_most<T: Exact>(xs: [T], narrow: fn(T) -> Bool, wide: fn(T) -> Bool) {
  require every x in xs {
    if narrow(x) { wide(x) }
  }

  claim xs.count(narrow) <= xs.count(wide)
}
