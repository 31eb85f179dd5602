# Reviews

## 2027-01-08, at d535331
I read the code and tried it through callers that aren't committed. 3,000 random setups made 23,367
runs, with new options, new changes and a save at each stop. The echoes all matched a separate exact
model, no depth up to 5 was refused, and each last value was within 4e-9 of one careful run's. I also
tried cycles in the rate, an absolute tolerance of 0, huge depths, 30 delays, a million-step season, an
old saved state, the version before new options (aef4e9a), and the gaps that README.md names.

### Bugs, worst first
**1. After a tighter tolerance, or with the longest step removed, a run can be wholly wrong without
warning.** Options are the defaults unless given, and there are no delays.

| | A tighter tolerance | The longest step removed |
|-|-|-|
| Equation | y' = cos 2πt, from 100,000 at time 0 | y' = 0 before 200, and then cos 2πt - 1, from 200 at time 0 |
| Earlier runs | Until 365, at a relative 1e-3. It ends at 99,885.9546. | Until 190, and then until 214 with a longest step of 1/24. It ends at 186. |
| The run | `with_tolerance(Tolerance { relative: 1e-10 })`, until 455 | `with_max_step(none)`, until 304 |
| Right answer | 99,885.9546, since 90 whole cycles add nothing | 96, since each cycle takes 1 away |
| It gives | **99,975.9546**, in one step that's allowed an error of 0.00001 | **186**, in one step |
| It's right | in a fresh `solve` from 365, or until 454 or 456 | if no longest step is ever set |

These are the ticket's two uses, with a daily cycle and a 90-day quarter. They break rule 6 of NOTES.md,
and README.md's limit on pulses doesn't cover them: the cycle is smooth and lasts the whole run. The
first is also 180 too high after 180 days, and from 1,000,000 it's 360 too high after 360.

The second also gives 186 with no new option, if 190 to 214 is run in stages of 1/24. That breaks rule
5, and aef4e9a does it too. The one such equation that I tried with a delay came out right.

**2. At a very great depth, the state now grows with every change, and saved stages take minutes.**
Take y' = y(1 - y(t - 1)), with a history that holds 0.5 from -1 to 0. Multiply by 0.9 at 1, with a
period of 1 and no end. Give a depth of 1,000,000, so as to list every echo, and never change an option.

| | aef4e9a | Now |
|-|-|-|
| The state's JSON at 100 | 2,033 bytes | 2,549 bytes |
| At 10,000 | 2,073 bytes | **70,991 bytes** |
| At 100,000 | 2,093 bytes | **791,012 bytes** |
| 30,000 stages of 1, each saved and read back | 0.8 s | **138 s** |

It should stay near 2 KB, as it did with the same values. Each change's echo falls on the next change,
so no echo needs an older one. NOTES.md says that the state keeps only what delays and echoes still
need, and README.md that it "doesn't grow with the changes made". README.md does say that times are
kept for `depth` delays, but this slows a program that uses nothing new.

### Gaps for the owner to decide
- **With a repeating schedule, the default depth can't be raised even to 6.** With bug 2's harvest at
  the default depth, `with_depth(6)` fails as `TooDeep` at times 5, 6, 7 and 100, though no forgotten
  change would add an echo. The ticket allows no refusal. This is NOTES.md's open question.
- **An absolute tolerance of 0, which README.md advises, can fail a plain model.** Take a chain of six
  empty compartments, a' = -a, b' = a - b and so on, at a relative 1e-12, and add 100 to a at time 2.
  It fails as `:step_too_small` at 2. Five are solved.
- **`with_depth` has no limit on its work.** With y' = 0 and a delay of 1, a depth of 2^56 at time
  10^9 took 35 s.
- **README.md's silent wrong answers are real.** The first two are the likeliest to hurt:
  - The ticket's case 3, run until 365 with no longest step, reads 100 at 207, where 30 is right.
  - y' = 4y(1 - y(t - 1)) from 0.1 gives 1.3e-11 at 40, where 0.02968 is right.
  - A bump of width 1e-5 in a history's function over -1 to 0 is lost.
  - y' = -y(t - 1), with `t => [t]` from -1e17, gives 0 at 1, where 0.5 is right.
  - y' = tan(t + 2027) goes through its pole at 0.898, and gives 1.435 at 3.
  - y' = cos 2π(t - 10^16), over one unit from 10^16, adds 1, where 0 is right.
- **The ticket's two exact rules can each miss by under a tick,** which only an exact check would see.
  With a longest step of 1/7 from 1 to 9/7, the last gap in `step_times()` is 1.5e-20 too long. And if
  tests/golden/limited.json is given its own longest step of 1/10 again, with a change at 12/7, its first
  step time moves by 3e-20. Its last value is the same.

## 2027-01-08, a second review, at 0dd1586
I looked where the first didn't: plain `solve`, histories given as functions, rates with roots and
fractional powers, and damaged saves. These held: known exponential solutions with delays from 1e-6 to
9/10, a history drawn from an earlier solution, and odd text in `Fraction.parse`. States of a million
steps, or of 100,000 variables, read back the same in both formats. Every save that I cut short was
refused, and no flipped bit caused a panic. 100,000 joints took 7 s, and 1,000 delays took 5 s. I didn't
try the first review's bugs again, since the code hasn't changed.

### Bugs, worst first
Options are the defaults unless given.

**1. One plain `solve` can miss a steady cycle, and be wholly wrong without warning.** This looks like
the first review's bug 1, but needs no resume, no new option and no schedule.

| | With a delay | With none |
|-|-|-|
| Equation | y' = y(t - 180)(1 + cos 2πt) | y' = sin²(2π × 90,000t) |
| History | Holds 0 from -180 to -90, jumps to 1, and holds until 0 | 0 at time 0 |
| Until | 180 | 1 |
| Right answer | 91, since y starts at 1, and each of the last 90 days adds 1 | 0.5, the mean of sin² |
| It gives | **181**, in 9 steps | **5e-22**, in 6 steps |

The first is a daily cycle acting on last quarter's stock. It's just as wrong with both tolerances at
1e-12, so README.md's advice to tighten and compare confirms the wrong answer. It's also 90 too high
until 181, 200 and 270, but right until 179, or with a longest step of 1. The second is the energy of a
90 kHz signal, with time in seconds. Until 1/100, 91 kHz gives the right 0.005, while 90 kHz and 900 kHz
give about 0, and 45 kHz gives 0.0045. These break rule 6 of NOTES.md. Neither is a pulse, so README.md's
limits don't cover them.

**2. `History.curve` can fill the memory on a smooth function, or refuse it as not smooth.** README.md
says that it follows one to the tolerance "or as closely as its own rounding allows". So each of these
should be taken at once. A function that can't be fitted should at least be refused promptly.

| Function | From, to | What happens |
|-|-|-|
| `(t + 1e5).sin()` | -1, 0 | **I stopped it at 10.5 GB,** after 53 s and 500 million calls. It had been near -0.02 for the last 400 million. |
| `1e6 * ((t / 1e6).exp() - 1.0)` | -1, 0 | `:rough_history` at -0.605, after **14 s and 2.1 GB** |
| `1e4 * ((t / 1e4).cosh() - 1.0)` | -10, 0 | `:rough_history` at -6.83, after **14 s and 2.1 GB** |
| `(tau * (t + 20826.0) / 7.0).sin()`, a weekly cycle by today's day number | -7, 0 | `:rough_history` at -4.51, at once |

The first is fitted in 1,389 calls if it's written as `t.sin()` from 99,999 to 100,000. The first three
take about 1,100 calls each at a relative 1e-8 and an absolute 1e-9.

**3. A solution that's never negative fails as `:not_finite`, if the rate takes its root or a fractional
power.** The rate is finite all along each true solution. NOTES.md has that failure for a solution that
runs into values where it isn't, and says that one that comes to rest at their edge carries on.

| Equation and history | Until | Right answer | It fails at |
|-|-|-|-|
| a' = -a and b' = √a(t - 3), holding (1, 0) from -3 to 0 | 100 | b = 5, since a = e^-t | 28.5 |
| y' = √y(t - 30), with `t => [(2.0 * t).exp()]` from -30 to 0 | 30 | 2, since the rate is e^(t - 30) | 1.4e-12 |
| Five empty compartments, a' = -a, b' = a - b and so on to e, with no delay. Add 100 to a at 0. A sixth variable, from 0, has the rate √e. | 10 | 28.5887, since e = 100t⁴ exp(-t) / 24 | 0 |

In the first, the rate function is handed a delayed a as low as -2e-11. Delays of 4, 5, 7 and 10 fail
too, while 1 and 2 are solved, and so is 3 with an absolute tolerance of 0. A drug's delayed effect fails
in the same way: a dose of 100 into an empty a, with b' = x^1.5 / (1 + x^1.5) for x = a(t - 3), stops at
33.7 of 72 hours. The third is solved with one to four compartments, or six, but not with five or seven.

### Gaps for the owner to decide
- **A damaged save can resume to a wrong answer without warning.** I flipped each bit of one state's
  2,486 bytes in turn. Of the 19,888 copies, 2,530 were read and ended on other values, counting those
  that differ only slightly. README.md promises only that a state is refused if its parts disagree.
- **The default `step_limit` allows gigabytes.** With 20 stocks that start at 1, each with the rate
  `if stock > 0.0 { -1.0 } else { 0.5 }`, a run until 100 took 4.4 GB before it failed as
  `:too_many_steps`. README.md names the limit, but not the memory.
