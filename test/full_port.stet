// With 20 MB, a full port is taken, and is served once the rest of the memory is full too.
import ./filling { Trial }

fn main() {
  if Trial { memory: 20 }.run() != 9990 { panic("a waiting ship was refused") }
}
