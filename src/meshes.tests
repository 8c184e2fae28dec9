// The meshes that several files of tests share. Each ends with a newline, ready for a script.

// A's calls to B go over the one link.
pub fn one_link(size: Int) -> Text { "switch A B\nlink A B {size}\nroute A to B via B\n" }

// A's calls to C try the way through B first, and then the direct link.
pub const triangle = """
  switch A B C
  link A B 2
  link B C 1
  link A C 1
  route A to C via B C
  route B to C via C

  """

pub const triangle_with_traffic = triangle + "traffic A to C 2.5\ntraffic B to C 0.5\nseed 7\n"
