// The mesh that README.md's example streams, and the exact replies to `start 5` and what follows.

pub const deck: [u8] = embed "../../examples/deck.msh"

pub const deck_id = "cd0eb120fe1bbca1"
pub const deck_heading = "stream {deck_id} 4 0\ncheck 22431658\n"

// These checks were confirmed with zlib's CRC-32.
pub const first_batch = """
  batch 0 1
  point 1 0 0 0
  point 2 2.5 0 0
  point 5 2.5 2 0.1
  point 4 0 2 0.1
  element 101 3 1 1 2 5 4
  release 1
  check 271fda51

  """

pub const held_after_first = """
  stream {deck_id} 4 0
  point 4 0 2 0.1
  point 2 2.5 0 0
  point 5 2.5 2 0.1
  check 12f279c1

  """

pub const other_batches = """
  batch 1 2
  point 8 2.5 4 0
  point 7 0 4 0
  element 103 3 1 4 5 8 7
  release 4
  release 7
  check 3bba53b7
  batch 2 3
  point 6 5 2 0.1
  point 9 5 4 0
  element 104 3 1 5 6 9 8
  release 9
  release 8
  check 315535ca
  batch 3 4
  point 3 5 0 0
  element 102 3 1 2 3 6 5
  release 2
  release 3
  release 6
  release 5
  check f5b3659a

  """
