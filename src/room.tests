// Grids of 100 bytes and a product of 40, with the scratch files on disk 1.
fn verdict(grids: Int, free: (Int?, Int?), product_device: Int) -> Text {
  scratch = Space { device: 1, free: free.0, block_size: 1 }
  home = Space { device: product_device, free: free.1, block_size: 1 }
  compare((scratch, home), grids, 100, 40) catch e { return "{e.purpose.name} {e.needed}" }
  "room"
}

test verdict {
  2, (200, 200), 1   => "room"
  2, (199, 199), 1   => "both 200"
  1, (140, 140), 1   => "room"
  1, (139, 139), 1   => "both 140"
  2, (200, 40), 2    => "room"
  1, (100, 40), 2    => "room"
  2, (199, 40), 2    => "scratch 200"
  2, (200, 39), 2    => "product 40"
  2, (none, 39), 2   => "product 40"
  2, (199, none), 2  => "scratch 200"
  2, (none, none), 1 => "room"
}

test "each file takes whole blocks" {
  expect Space { device: 1, free: none, block_size: 4096 }.taken_by([0, 1, 4096, 4097]) == 4 * 4096
}

fn verdict_on_remaining(scratch: (Int, Int), free: (Int, Int), product_device: Int) -> Text {
  folder = Space { device: 1, free: free.0, block_size: 1 }
  home = Space { device: product_device, free: free.1, block_size: 1 }
  compare_remaining((folder, home), scratch.0, scratch.1, 40) catch e {
    return "{e.purpose.name} {e.needed}"
  }

  "room"
}

test verdict_on_remaining {
  (100, 0), (100, 100), 1 => "room"
  (100, 0), (99, 99), 1   => "both 100"
  (0, -200), (0, 0), 1    => "room"
  (0, -30), (9, 9), 1     => "both 10"
  (0, -200), (0, 39), 2   => "product 40"
  (10, 20), (19, 40), 2   => "scratch 20"
  (10, 20), (20, 40), 2   => "room"
}
