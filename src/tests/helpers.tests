// What the tests of several modules share. None of it comes from the code that they check.

pub type Percent = Int where 0 <= it <= 100
pub type SmallDose = Int where 50 <= it <= 300
pub type ShortInterval = Int where 20 <= it <= 200
pub type SmallBattery = Int where 1 <= it <= 3000

// A minute as the report should give it, or a dash for none.
pub fn clock(minute: Int?) -> Text {
  at = minute else return "-"
  "{at / 60}:{at % 60 / 10}{at % 10}"
}

// Whether what was poured is within 3% of `expected_ml`, plus 2 mL for each dose.
pub fn is_accurate(poured_ml: F64, expected_ml: Int, doses: Int = 1) -> Bool {
  100.0 * (poured_ml - F64(expected_ml)).abs() <= F64(3 * expected_ml + 200 * doses)
}

expect is_accurate(each(871.0, 929.0), 900) and not is_accurate(each(870.9, 929.1), 900)
expect is_accurate(931.0, 900, doses: 2) and not is_accurate(931.1, 900, doses: 2)
