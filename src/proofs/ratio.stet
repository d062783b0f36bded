// Why a fraction's text has its exact value.
part of ratio

proof fn one_and_zeros(count: Size) {
  claim value_of_digits("1" + "0".repeat(count), 10) == Int(10).power(count)

  if count > 0 { one_and_zeros(count - 1) }
}
