// What the scripts use to build large trees and to sum up their features.

// The numbers 48271, 182605794, 1291394886 and so on.
pub data Draws { last: Int = 1 }

pub fn Draws.next(edit self) -> Int {
  @last = @last * 48271 % 2147483647
  @last
}
