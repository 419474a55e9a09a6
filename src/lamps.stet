// Sets of sockets. There are so few that a search can try them all.

pub const socket_count = 12
pub const set_count = 4096

pub type Socket = Int where 0 <= it < socket_count

// The sockets that have a lamp in them, with one bit for each.
pub type Lamps = Int where 0 <= it < set_count

pub fn has(lamps: Lamps, socket: Socket) -> Bool { (lamps >> socket) & 1 == 1 }

pub fn only(socket: Socket) -> Lamps {
  claim every other in 0..socket_count { has(result, other) == (other == socket) }

  1 << socket
}

pub fn all_but(lamps: Lamps) -> Lamps {
  claim every socket in 0..socket_count { has(result, socket) != has(lamps, socket) }

  lamps ^ (set_count - 1)
}

pub fn count(lamps: Lamps) -> Int {
  claim result == range_list(0, socket_count).count(socket => has(lamps, socket))

  Int(u16(lamps).count_ones())
}

pub fn share_any(first: Lamps, second: Lamps) -> Bool {
  claim result == any socket in 0..socket_count { has(first, socket) and has(second, socket) }

  first & second != 0
}

pub fn is_subset(part: Lamps, whole: Lamps) -> Bool { part & whole == part }

pub fn sockets(lamps: Lamps) -> List<Socket> {
  claim result.size == count(lamps)
  claim every socket in 0..socket_count { result.has(socket) == has(lamps, socket) }

  var found = List<Socket>()
  for socket in 0..socket_count {
    // Without this, the proof takes a long search.
    invariant found.size == range_list(0, socket).count(done => has(lamps, done))

    if has(lamps, socket) { found.push(socket) }
  }

  found
}

// Sorts sets with the fewest sockets first, and then alphabetically.
pub fn rank(lamps: Lamps) -> Int {
  // With the bits reversed, A counts for more than all the later letters together.
  count(lamps) * set_count - Int(u16(lamps).reverse_bits() >> 4)
}

// No other set ties with this one, and its parts all come before it.
pub proof fn ranks_put_parts_first(whole: Lamps) {
  claim every other in 0..set_count {
    if other != whole {
      rank(other) != rank(whole)
        and if is_subset(other, whole) { rank(other) < rank(whole) } else { true }
    }
  }
}

pub fn letter(socket: Socket) -> Text { "{Char(u8('A' + socket))}" }

// As in "ACK".
pub fn letters(lamps: Lamps) -> Text { sockets(lamps).map(socket => letter(socket)).join("") }

// As in "A, C and K".
pub fn names(lamps: Lamps) -> Text { listed(sockets(lamps).map(socket => letter(socket))) }

// As in "1, 3 and 5".
pub fn listed(take words: List<Text>) -> Text {
  last = words.pop() else return "none"
  if words.is_empty() { last } else { "{words.join(", ")} and {last}" }
}

expect set_count == 1 << socket_count
expect names(0) == "none" and names(only(1)) == "B" and names(0b1000_0000_0101) == "A, C and L"

test "a set's count is the number of its sockets" {
  for lamps in 0..set_count { expect count(lamps) == sockets(lamps).size }
}

test "sets rank by their size, and then alphabetically" {
  sets = List.filled_by(set_count, set => set)
  expect sets.sorted_by(set => rank(set)) == sets.sorted_by(set => (count(set), letters(set)))
}
