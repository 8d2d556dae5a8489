// Finds a stope's CORRECTs by what they took away, so that a strike needn't search the history.
must only panic explicitly

import ./values { Name }

// A CORRECT that lowered the draw. `kilograms` is its amount, so it's under 0.
pub data Deduction { point: Name?, kilograms: Int }

// It has the numbers that each deduction has in the history.
pub type Deductions { numbers: Map<Deduction, List<Size>> = Map() }
  claim every _, listed in @numbers { listed.is_sorted() }

pub fn Deductions.new() -> Deductions { Deductions {} }

pub fn Deductions.shrink(edit self) { @numbers.shrink_to_fit() }

pub spec fn Deductions.has(self, deduction: Deduction, number: Size) -> Bool {
  @numbers.get(deduction) is some(listed) and listed.has(number)
}

pub fn Deductions.add(edit self, deduction: Deduction, number: Size) {
  proved require every earlier: Size {
    if @has(deduction, earlier) { earlier < number }
  }

  claim every other: Deduction {
    every each: Size {
      @has(other, each) == ((old self).has(other, each) or (other == deduction and each == number))
    }
  }

  @numbers.get_or_insert(deduction, []).push(number)
}

// Returns the number of the first such deduction that comes after entry number `after`.
pub fn Deductions.first_after(self, deduction: Deduction, after: Size) -> Size? {
  claim if result is some(first) { first > after and @has(deduction, first) }
  claim every number: Size {
    if number > after and @has(deduction, number) { result is some(first) and first <= number }
  }

  listed = try @numbers.get(deduction)
  listed.get(listed.partition_point(number => number <= after))
}
