// A shower whose water takes 5/2 seconds to get from the tap to the bather. The bather turns the
// tap by how the water feels now, which is how it was mixed a while ago, and so keeps overshooting.

import dde { Fraction, History, Solution, State }
import json

const comfortable = 38.0

// How fast the bather turns the tap, in degrees a second for each degree of discomfort.
const impatience = 0.5

fn turn_tap(_time: F64, _mixed: [F64], delayed: [List<F64>]) -> List<F64> {
  felt = delayed[0][0]
  [impatience * (comfortable - felt)]
}

fn plot(solution: Solution, from: Int, to: Int) {
  for second in from..=to {
    [degrees] = solution.at(F64(second)) else panic("only the solved seconds are plotted")
    bar = "#".repeat(degrees.to_int_clamped(0, 70))
    Console.print("{"{second}".pad_start(3)} s {degrees.to_fixed(1)} °C {bar}")
  }
}

fn main() {
  // The pipe is full of cold water, apart from a second's worth since the tap was turned up.
  pipe = Fraction(5, 2)
  var history = History.constant(Fraction(-5, 2), Fraction(-1), [20.0])
  history.jump_to([30.0])
  history.hold_until(Fraction(0))

  first = dde.solve([pipe], history, Fraction(12), turn_tap)
  plot(first.solution, 0, 12)
  Console.print("Kinks echoed at {first.echoes.map(echo => "{echo.time}").join(", ")}.")

  saved = json.encode(first.state)
  state = json.decode<State>(saved)
  Console.print(
    "Carrying on from a saved state, which goes back to {state.kept_from().to_float().to_fixed(1)} s."
  )
  plot(dde.resume(state, Fraction(30), turn_tap).solution, 13, 30)
}
