// Facts about powers of ten.
part of fraction

proof fn powers_agree(n: Int) { claim big.power(10, n) == 10.power(n) }
