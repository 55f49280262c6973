import ./job { Job }
import ./samples { AnyStair, ceiling_of, house }
import ./stair { Layout, lay_out }

test "a landing is as long as the walk around it" {
  stair = lay_out(house(), Layout { shape: :half_landing, count: 4, going: 250, lower: 1 })
  expect nosings(stair) == [0.0, 250.0, 2050.0, 2300.0]
}

test "the ceiling ends where the opening begins" {
  job = Job { ..house(), opening_length: 2915 }
  stair = lay_out(job, Layout { shape: :straight, count: 15, going: 250 })
  expect covers(stair) == [Cover { start: -250.0, end: 625.0, level: 631.0 }]
}

test "the ceiling that's drawn has the headroom that's reported" (sample: AnyStair) {
  stair = sample.stair()
  drawn = covers(stair).last().map(cover => ceiling_of(stair.job) - cover.level)
  reported = headroom.least(stair.job, stair.pitch)
  expect (drawn is none) == (reported is none)
  if drawn is some(exact) and reported is some(whole) { expect -1e-6 < exact - F64(whole) < 1.0 }
}
