// A generic claim is proved once for each type that it's used with. This file uses the tree with
// several kinds of key, so that the proofs cover those too.
import ./simplextree { SimplexTree }

pub data Member { team: Text, number: u16 }
Member is Ordered

pub fn with_small_numbers(a: u32, b: u32) -> Int { use_each_call(a, b) }
pub fn with_text(a: Text, b: Text) -> Int { use_each_call<Text>(a, b) }
pub fn with_tuples(a: (Int, Int), b: (Int, Int)) -> Int { use_each_call(a, b) }
pub fn with_lists(a: List<u8>, b: List<u8>) -> Int { use_each_call<List<u8>>(a, b) }
pub fn with_records(a: Member, b: Member) -> Int { use_each_call(a, b) }

fn use_each_call<K: Key + Ordered + Copy + Owned>(a: K, b: K) -> Int {
  var tree = SimplexTree<K, ()>.new(3)
  tree.insert([a, b], 1.0)
  _ = tree.set_value([a], ())
  tree.cut_above(2.0)
  _ = tree.merge(a, into: b)
  tree.remove([a])
  tree.sets().size + tree.subsets([b]).size
}
