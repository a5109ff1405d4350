# Reading the proofs
Start with model.stet, then soundness.stet, and then `recovering_from_a_stop` in stops.stet, which is the main theorem. Look their words up in terms.stet and unchanged.stet. The package's [README](../README.md) says what's proved in a user's words, and where the proofs stop.

The argument has four links:
1. A format leaves a device that's *sound*.
2. Every call on a sound device leaves it sound.
3. Wherever a sound device is stopped, its memory is *safe*. It stays so through more cuts, and through recoveries that are stopped too.
4. Recovering a safe memory gives a sound device, each of whose sectors is old or new.

A *step* is one call of `step_writer` or `step_reader`. A *move* takes one writer on, so a single write's step is one move, and a group's may be several. A *stop* is a power cut or a crash.

| File | What it has |
|-|-|
| **What's assumed** | |
| model.stet | The memory of a formatted device, and what a cut can leave in it. |
| flat_model.stet | The same, for a memory that's being formatted. |
| **Shared terms** | |
| terms.stet | Words for a device, its writers and their logs. |
| unchanged.stet | Words for what a call leaves alone. |
| soundness.stet | `is_sound`, which holds between steps, and `is_consistent`, which holds between moves too. |
| **Link 1** | |
| formatting.stet | `format`, and a cut during it. |
| **Link 2** | |
| steps.stet | Beginning a write, one writer's move, and the readers' calls. |
| whole_writes.stet | `write`, which is the shortest example of a proof through a copy. |
| group_starts.stet | Which groups are refused, and how the others begin. |
| group_steps.stet | `step_writer`, and a stop between a group's moves. |
| cancels.stet | `cancel_write`. |
| refusals.stet | Calls that name something that doesn't exist, and a canceled writer's steps. |
| **Links 3 and 4** | |
| recovering.stet | What `recover` needs of a memory, and what it makes of one. |
| stops.stet | What a stop can leave, and the main theorem. |
| whole_groups.stet | That a stop leaves a group whole or absent. It has `write_group` too. |
| cancel_stops.stet | A stop during a cancel, or after one. |
| **What follows from being sound** | |
| owners.stet | Every block has one owner. |
| progress.stet | When a writer may wait, and that there's no deadlock. |

A term that is one file's subject, such as `is_recoverable` or `work_left`, is defined in that file. Any other that several files use goes with the shared terms.

A function such as `beginning_a_write` makes one real call, and claims what it does. One whose name ends in `_on_the_model` is a copy of a real function, with the invariants that its proof needs, and the real one is proved the `same as` it. So change the two together.
