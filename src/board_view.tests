import ./design { design }
import ./job { Job }
import ./samples { house }

test "each mark is labeled with its running measurement" {
  drawing = draw(design(Job { ..house(), height: 535, max_going: 240 }))
  for label in ["0 / 132", "99", "291 / 144", "399", "591 / 144", "524 / 234", "136 / 234"] {
    expect drawing.contains(">{label}</text>")
  }
}

test "a half turn has two flights and three outer boards for its wedges" {
  drawing = draw(design(Job { ..house(), length: 2000, width: 2000 }))
  expect (drawing.count("class='wood'"), drawing.count("class='turn'")) == (2, 3)
  expect drawing.contains(">Outer 1: 960 x 271</text>") and drawing.contains(">505 / 181</text>")
}

test "a single step says that there's nothing to cut" {
  expect draw(design(Job { ..house(), height: 180, floor_depth: 100 }))
    .contains("no notched boards")
}
