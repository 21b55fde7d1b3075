import ./allowance { cutting_lines }
import ./geometry { v2 }
import ./outlines { all_seams }

// The slits in a square of 100 mm that's all seams, and has a notch with these corners.
fn slits_for(notch: [V2]) -> List<List<V2>> {
  ring = [v2(100, 0), v2(100, 100), v2(0, 100), v2(0, 0)].map(at => at) + notch
  outlines = all_seams([ring])
  open_seams(outlines, cutting_lines(outlines, 5), [], 5)
}

test "a corner that's well over 60 degrees keeps all its allowance" {
  expect slits_for([v2(20, 0), v2(50, each(5.0, 30.0, 45.0)), v2(80, 0)]) == []
}

test "a sharper corner gets one snip, down its middle" {
  [snip] =
    slits_for([v2(40, 0), v2(50, each(18.0, 30.0, 90.0)), v2(60, 0)]) else panic("it has one slit")
  expect snip.size == 2 and snip.all(at => at.x.is_near(50, 0.01))
}
