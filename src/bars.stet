// A run of whole bars, such as a break's or a part's.

pub type BarNumber = Int where 1 <= it <= 1_000_000

pub data BarRange { first: Int, last: Int } where first <= last

pub fn BarRange.includes(self, other: BarRange) -> Bool {
  @first <= other.first and other.last <= @last
}

pub fn BarRange.overlaps(self, other: BarRange) -> Bool {
  @first <= other.last and other.first <= @last
}
