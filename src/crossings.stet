// Where the lines through every bar can cross the axes, on the grid.
import ./fraction { Fraction }
import ./lines { Bar, Line }

// Returns the least and the greatest height at x = 0, given the lines with the extreme slopes.
//
// Each of those grazes two bars, which hold every other line to one side of it from the left bar
// back. No bar is left of zero, so the line with the least slope starts highest.
pub fn intercepts(bars: [Bar], least: Line, greatest: Line) -> (Fraction, Fraction) {
  require bars.all(bar => bar.x.sign() >= 0)

  (greatest.intercept(), least.intercept())
}
