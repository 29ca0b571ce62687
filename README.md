# Freight Yard Sorting

A shunting puzzle for the terminal. With one engine, a short lead and a few dead-end sidings, couple
up the departing train in the order that's shown. Every coupling counts against par, which is the
fewest that can do it. There are twelve yards, with pars from 2 to 11.

```
                                                       ▄▄█▄▄
                                                       ██V██▐ [1]
                                       ╭──┴─────┴─────┴o───o▟ 1 of 3
                                     ╭─╯
                                  ╭──╯
●                     █ ▄ █▜ ▗▄▆▄▖╯                    ▗▄▆▄▖   ▄   ╞═╪═╡
│                    ▟██████━▜█C█▛━██·██   ██·██ ██·██ ▜█C█▛ ▐█T█▌ ██L██▐ [2]
═════════╧═════╧═════◢o═O═OO═o═══o═o═══o══╧o═══o╧o═══o╧o═══o╧o═══o╧o═══o▟ 5 of 5
  lead holds 3              ╰──╮
                               ╰──╮
                                  ╰──╮
                                     ╰─╮                    ▐ [3]
                                       ╰──┴─────┴─────┴─────▟ 0 of 3
```

## Playing

    stet build
    tmp/main

It needs a UTF-8 terminal of at least 80 by 22, and the yard grows to fill a larger one.

| Key | What it does |
|-|-|
| `1` to `4`, `↑` `↓` | Throw the switches for a siding |
| `→`, `←` | Push in, and pull back out |
| `c` | Couple to all the cars that stand in the siding. Only this counts |
| `u` | Uncouple the last car, and leave it in the siding |
| `z`, `r` | Undo, and restart |
| `h` | Show the next move toward the best finish from here |
| `s`, `n` | After a finish, watch the solver's route, or go to the next yard |
| `y`, `?`, `q` | List the yards, show the rules, and quit |

To make par in the first yard, press `Enter` to open it, and then `2` `→` `c` `u` `←` `1` `→` `c`.

Best scores are kept in `freight-yard/scores.json`, under `$XDG_STATE_HOME` or `~/.local/state`.

## How sure it is

**Proved,** for any yard:
- No sequence of the player's moves finishes a yard in fewer couplings than the solver says, from
  the start or from any other position that it gives a count for.
- No move makes cars pass through each other, vanish or appear.
- No siding is left with more cars than it holds, and a train on the lead always fits it.
- A move is refused exactly when the rules in src/rulebook.stet forbid it, and then neither the cars
  nor the count change.
- Undo takes back the last move, and leaves the cars and the count as they were before it.
- Recording a score keeps the lower of it and the yard's best, and changes no other yard's.

**Checked every time** that a hint or a replay is asked for: the hints, played out under the
player's rules, finish the yard in just the number of couplings that the solver says. With the first
proof, that makes them a best finish.

**Only tested:** that the solver settles each of the twelve yards, at the par in the list, and has
hints for the positions that a player gets into; that the keys and screens use these rules and
numbers correctly; the reason that's given for a refusal; the drawing; and saving the scores,
including through a power cut, a full disk and two games at once.

## The code

| In src/ | What it has |
|-|-|
| yard, rulebook, game | The moves, the same rules as the claims state them, and undo |
| solver, lower_bound | Par, hints and routes, and the proof that par can't be beaten |
| levels | The twelve yards |
| app, play, replay, motion, scores | The state of the program |
| view, \*_screen, words | The keys, the screens and the messages |
| scene, track_plan, rolling_stock, scenery, paint | The pictures |
| main, score_file | The terminal and the disk |
