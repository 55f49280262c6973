import ./design { design }
import ./job { Job }
import ./samples { house }

test "it shows each step's level, the total rise and the tightest headroom" {
  drawing = draw(design(house()))
  for label in [
    "1: 180", "2: 361", "15: 2705", "total rise 2705", "ceiling 2435", "headroom 2241",
  ] {
    expect drawing.contains(">{label}</text>")
  }
}

test "a stair that's all below the opening has no ceiling to measure to" {
  expect not draw(design(Job { ..house(), opening_length: 4500 })).contains("class='alert'")
}
