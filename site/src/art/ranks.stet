// The color of each rank, for both the picture and the page. None is like the earth or the grass.
import ../rules/council { Rank }

// It's 0xrrggbb. A pup never proposes, so it needs none.
pub table color(rank: Rank) -> u32? {
  :alpha    => 0xf58af0
  :elder    => 0x5c9dff
  :adult    => 0x3fe6d2
  :yearling => 0xb4f03c
  :pup      => none
}
