// Why a fraction's text has its exact value.
part of ratio

proof fn fraction_is_written(ratio: Ratio) {
  spec top = decimal(ratio.top())
  spec bottom = decimal(ratio.bottom())
  claim ratio.is_written_as(top + "/" + bottom)
  claim if ratio.bottom() == 1 { ratio.is_written_as(top) }

  decimal_back(ratio.top())
  decimal_back(ratio.bottom())
  prove is_number(top) and is_number(bottom)
}

proof fn one_and_zeros(count: Size) {
  claim value_of_digits("1" + "0".repeat(count), 10) == Int(10).power(count)

  if count > 0 { one_and_zeros(count - 1) }
}
