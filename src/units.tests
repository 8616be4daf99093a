test "sizes are read in decimal and binary units" {
  expect ByteSize.read("4096") == ByteSize { bytes: 4096 }
  expect ByteSize.read("500kB") == ByteSize { bytes: 500_000 }
  expect ByteSize.read("1.5MiB") == ByteSize { bytes: 1_572_864 }
  expect ByteSize.read("64PiB") == ByteSize { bytes: 1 << 56 }
  expect ByteSize.read(each("", "-1", "0.5", "lots", "65PiB")) is none
}

expect size_text(1023) == "1023 B"
expect size_text(1536) == "1.5 KiB"
expect size_text(1_048_575) == "1.0 MiB"
expect size_text(64 << 20) == "64.0 MiB"
expect size_text(1 << 56) == "64.0 PiB"

expect time_text(0) == "0"
expect time_text(7) == "7 us"
expect time_text(1950) == "2.0 ms"
expect time_text(9_999_950) == "10.0 s"
expect time_text(12_340_000) == "12.3 s"

expect position_text(2005) == "2.005 s"
