import ./design { design }
import ./job { Job }
import ./samples { house }

test "the first tread is drawn to scale, and a right turn is the mirror image" {
  // At 1:20, the space of 4500 x 3000 is centered on (210, 132.5), so its corner is at
  // (97.5, 57.5). The first tread is 900 wide, from x = 3820 to 3550.
  offer = design(house())
  expect draw(offer, :left).contains("288.50,102.50 275.00,102.50 275.00,57.50 288.50,57.50")
  expect draw(offer, :right).contains("288.50,162.50 275.00,162.50 275.00,207.50 288.50,207.50")
  expect draw(offer, :left).contains("Scale 1:20 on A3")
}

test "every tread of a turning stair is drawn and numbered" {
  plan = draw(design(Job { ..house(), length: 2000, width: 2000 }), :left)
  expect (plan.count("class='wood'"), plan.count("class='turn'")) == (6, 8)
  for step in 1..=15 { expect plan.count(">{step}</text>") == 1 }
}
