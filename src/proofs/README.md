# A map of the proofs

The files here only hold terms for claims, and proofs about those terms. None of them is built into the program. The claims about the program itself are at the top of its functions, and the project's README.md says what they mean to a user. The other folder named proofs, at the project's top, is where `stet prove` saves its longer searches.

**Read schedule.stet first.** It states the scheduling rules, and what's proved of a run or a verdict is only as right as it is. To check what a study's claims say, also read the terms at the top of every_run.stet, density.stet and free_migrations.stet, and `is_true_of` in ../verdict.stet. The rest is argument, which the prover checks.

Each file below rests only on earlier ones.

## The rules, and the state that they lead to
| File | What it holds | It rests on |
|-|-|-|
| schedule.stet | The rules that a run's spans keep, and a proof that each miss is reported once | |
| tick_rules.stet | The same rules for a single tick, in terms of the state alone, and a proof that they leave no choice | |
| run_states.stet | The state at each tick of a run, and proofs that it moves by the tick's rules and shows the first miss | schedule, tick_rules |
| every_run.stet | What a verdict promises of every run. One run can settle that, and one that repeats before it misses never does | schedule, tick_rules, run_states |

../follow.stet and ../verdict.stet use these to show that a miss or a repeat is real.

## The Goossens–Funk–Baruah bound
| File | What it holds | It rests on |
|-|-|-|
| density.stet | The bound, and the arithmetic that ../task_set.stet needs to work it out exactly | |
| free_migrations.stet | When no job can pay for a migration, and a proof that none then does | schedule, tick_rules, run_states, every_run |
| ideal_schedule.stet | How far one task lags behind a schedule that's never late | density, tick_rules |
| bound_theorem.stet | The proof that a set within the bound never misses, if migrations are free | All of the above |

../verdict.stet uses that theorem to settle a row.

## The code keeps the rules
Each of these is a part of the module that it's named for, so it can see that module's private fields.

| File | What it holds | It rests on |
|-|-|-|
| simulation_terms.stet | How the simulator's state sums up its spans, and what each of its steps promises | schedule, run_states |
| summary_terms.stet | What it means for a summary to add up, and to show which tasks are late | schedule, simulation_terms |
| timeline_lemmas.stet | A lemma for each thing that joining spans into rows may do | schedule |

## Names that recur
schedule.stet looks at a run's spans, tick_rules.stet at one tick's state, and ../dispatch.stet at the simulator's tasks. Where they share a name, as with `is_ahead` and `stays`, it's the same idea seen from each side.
