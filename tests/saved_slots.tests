// Users save slots, so which position is in which slot mustn't change from one version to the next.
// These answers were recorded from the first version. If one differs, mend the code and not the
// test.
import codec
import sha256
import thinned { Capacity, History, Layout, Spacing }

// Forty counts from 2 to the largest Int, each about three times the last.
const counts = List.filled_by(40, n => Int.max_value() / 3.pow(n))

// A fingerprint of the position in each slot at each count. A huge buffer's slots are sampled.
fn fingerprint(spacing: Spacing, capacity: Capacity) -> Text {
  layout = Layout { spacing, capacity }
  var positions = ""
  for count in counts {
    for slot in 0..min(capacity, count) by 1 + capacity / 1001 {
      position = layout.position_in(slot, count) else panic("the slot is in use")
      positions.add("{position} ")
    }
  }

  codec.hex(sha256.sha256(positions)[..6])
}

fn fingerprints(capacity: Capacity) -> (Text, Text, Text) {
  (fingerprint(:even, capacity), fingerprint(:recent, capacity), fingerprint(:start, capacity))
}

test fingerprints {
  1             => ("49bf09495445", "4f3ac173aeda", "49bf09495445")
  2             => ("ba1e657a1016", "2230dde38c4f", "1edb9dcb2c70")
  3             => ("5e85f2f44c9d", "b9680ec319a5", "eed4147c7048")
  4             => ("3bfe77fba0de", "c840ae6ff044", "ee76b1c0a9f6")
  5             => ("e831388f23a2", "ba01a43263c0", "4d843bf8353e")
  8             => ("a5ad963f80bb", "463196eab095", "5050e3e8da75")
  9             => ("4de9595dc908", "37516cf75a02", "6ac5502a513e")
  16            => ("c4c277ea39b6", "a73a6bb016da", "2a29548a501d")
  31            => ("af10cd6d1b5d", "262a1aa130d3", "6c84d7a7cac6")
  33            => ("0dd68719c4bc", "305d7a5490b4", "f0dd6ac23edf")
  63            => ("9abed9d0190d", "83bb9abea323", "6872d4959736")
  64            => ("2506c518979b", "a56102182a1f", "e2f8b1d3ca97")
  65            => ("f17eee3538e7", "584769bf6310", "0f07f620a3a5")
  100           => ("2b39d3a31042", "92e1b0a3ea6b", "4b762c6dc762")
  128           => ("7aa19c0672fe", "68c75c3f4066", "7865e646d189")
  129           => ("d0055d236f95", "b396aaed6b5f", "6d8f0097370d")
  200           => ("fdb0491320cd", "7d26e605ad88", "e64f1c98ba70")
  255           => ("569971dda86e", "21d71d4c011b", "edd8fbff0778")
  256           => ("6f2e2e8d2a6e", "d13999059bd6", "7f2308406296")
  257           => ("937a60d8f77a", "fb7007c14a8a", "f3017ff11881")
  300           => ("765afa8cc418", "3a95cf13fca6", "9689ba2e9124")
  500           => ("2ab3934c8ace", "22c50ee4988b", "5712cd41b0c7")
  512           => ("618d38814578", "bac6bd566e88", "2cec6e07c938")
  1000          => ("dcdeb60a4ab7", "8ac30fa4f077", "480a17a94098")
  65_536        => ("4e7f6bee4a4c", "e42410e67479", "463cfb89c570")
  1_000_000     => ("0405976fa548", "5218a7f0b88f", "5c0427bd5cfd")
  4_294_967_297 => ("ce58fdf94d77", "3a5243309c3f", "07c187d25148")
  1 << 48       => ("8b6163ab9285", "af381cd1d0bb", "520b7f10bc71")
}

// Ten years at one item a second.
fn after_a_decade(spacing: Spacing) -> List<Int> {
  layout = Layout { spacing, capacity: 256 }
  [1, 2, 100, 128, 255].filter_map(slot => layout.position_in(slot, 315_360_000))
}

test after_a_decade {
  :even   => [134_217_728, 268_435_456, 26_214_400, 33_554_432, 67_108_864]
  :recent => [315_327_488, 315_113_472, 309_329_920, 315_359_360, 315_359_488]
  :start  => [1_024, 16_384, 7_340_032, 128, 256]
}

fn slot_positions(spacing: Spacing) -> List<Int> {
  var history = History<Int>.new(spacing, 10)
  for position in 0..5000 { history.push(position) }
  history.slots
}

test "the order of the slots stays the same from one version to the next" {
  expect slot_positions(:even) == [0, 512, 1024, 1536, 2048, 2560, 3072, 3584, 4096, 4608]
  expect slot_positions(:recent) == [4999, 4608, 4992, 4976, 4096, 4960, 4928, 3072, 4984, 4864]
  expect slot_positions(:start) == [0, 512, 128, 16, 4096, 32, 64, 1024, 8, 256]
}
