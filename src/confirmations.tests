test "a file with any bit flipped, or of the wrong size, confirms nothing" (status: SyncStatus) {
  whole = encode(status)
  expect decode(whole) == status
  for at in 0..whole.size {
    expect decode(whole[..at]).last_confirmed == 0
    for bit in 0..8 {
      var garbled = copy whole
      garbled[at] ^= u8(1 << bit)
      expect decode(garbled) == unknown
    }
  }

  expect decode(concat([whole, "\n"])) == unknown
}

expect decode(List.filled(13, u8(0))) == unknown

// These are what stores already have on their disks.
expect decode(".") == SyncStatus { is_in_doubt: false, last_confirmed: 0 }
expect decode("?") == unknown

expect decode([0x2e, 0x2c, 1, 0, 0, 0, 0, 0, 0, 0x6c, 0x7d, 0xd, 0x8a])
  == SyncStatus { is_in_doubt: false, last_confirmed: 300 }
