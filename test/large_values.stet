// Checks that a large type of value only costs memory on the sets that have a value.
import simplextree { Refusal, SimplexTree }
import tasks

type Vector = [F32; 768]

fn vector(key: Int) -> Vector {
  var numbers = [F32(0); 768]
  for at, edit number in numbers { number = F32(768 * key + at) }
  numbers
}

// Runs a job, which returns whether its answers were right.
fn check_memory(name: Str, bytes: Int, job: concurrent fn() -> Bool fails Refusal) {
  Console.print("{name}, in {bytes.with_commas()} bytes")
  is_right = tasks.isolated(tasks.Limits { memory: bytes }, f: job) catch tasks.StopReport(_) {
    panic("the job was stopped")
  }

  if not is_right { panic("the job gave a wrong answer") }
}

fn labels_strip() -> Bool {
  var tree = SimplexTree<Int, Vector>.new(500_000)
  for a in 0..60_000 { tree.insert([a, a + 1, a + 2, a + 3], 0.0) }
  keys = List.filled_by(1000, key => Int(key))
  for key in keys { tree.set_value([key], vector(key)) }
  tree.size == 480_007
    and keys.all(key => tree.value([key]) == vector(key))
    and tree.value([0, 1]) is none
}

fn main() { check_memory("the strip", 150_000_000, labels_strip) }
