// A generic claim is proved once for each type that it's used with. This file uses the tree with
// several kinds of key, so that the proofs cover those too.
import ./simplextree { SimplexTree }

pub data Member { team: Text, number: u16 }
Member is Ordered

const text: Text = "value"

pub fn with_ints(a: Int, b: Int) -> Int { use_each_call(a, b, text) }
pub fn with_small_numbers(a: u32, b: u32) -> Int { use_each_call(a, b, text) }
pub fn with_text(a: Text, b: Text) -> Int { use_each_call<Text, Text>(a, b, text) }
pub fn with_tuples(a: (Int, Int), b: (Int, Int)) -> Int { use_each_call(a, b, text) }
pub fn with_lists(a: List<u8>, b: List<u8>) -> Int { use_each_call<List<u8>, Text>(a, b, text) }

pub fn with_text_lists(a: List<Text>, b: List<Text>) -> Int {
  use_each_call<List<Text>, Text>(a, b, text)
}

pub fn with_records(a: Member, b: Member) -> Int { use_each_call(a, b, text) }
pub fn without_values(a: Int, b: Int) -> Int { use_each_call(a, b, ()) }

// A call that's left out here isn't proved for these types.
fn use_each_call<K: Key + Ordered + Copy + Owned, V: Owned>(a: K, b: K, take value: V) -> Int {
  var tree = SimplexTree<K, V>.new(3)
  tree.insert([a, b], 1.0)
  tree.correct_level([a], 1.5)
  _ = tree.set_value([a], value)
  tree.cut_above(tree.level([a]) else 2.0)
  _ = tree.merge(a, into: b)
  if tree.value([b]) is not none { _ = tree.take_value([b]) }
  if tree.has([a]) { tree.remove([a]) }
  listings = [tree.sets(), tree.subsets([b]), tree.supersets([b]), tree.maximal(), tree.largest()]
  counts = tree.count_features(2, 1.0)
  listings.count(sets => sets.is_empty()) + tree.features(2, 0.0).size + counts.size
}
