# Notes

## Rules that must always hold
1. At every tick, the running jobs are the ready jobs with the earliest deadlines, and a tie goes to the lower task id. No processor idles while a ready job waits.
2. No more jobs run than there are processors, and no job runs on two processors in one tick.
3. A job that resumes on another processor does no work until it has paid the migration cost. No other job pays.
4. Every deadline miss is reported exactly once, at the tick when the deadline passes with work remaining. A job that's on time is never reported.
5. A run's timeline, summary and sheet of misses tell the same story, and one that's cut short never looks complete. Part of a timeline or a sheet has just the misses after `from`, up to and including `until`, so neighboring parts never repeat one.
6. A run that was accepted gets its summary, and a study its rows, even if the server crashes.
7. Nobody else can see or change my task sets, runs and studies.
8. If a study's row says `schedulable`, no run with that set, count and cost ever misses, however long it is.
9. If a row says `misses`, such a run's first miss is at exactly `ticks`. Otherwise none comes up to and including `ticks`.
10. A row's memory doesn't grow with how far it looks.
11. The bound settles a row only if it would have been `undecided`, the set is within the bound, and no job can pay for a migration. It then changes just the verdict, to `schedulable`. The owner has decided that it settles nothing where a job might pay: (3,1,3), (4,2,4) and (8,4,8) are within the bound on 2 processors, but with a cost of 3 they miss at tick 16.
12. A study's page and its `fewest_processors` always agree with its rows.
13. In a new summary, a task's worst tardiness is above 0 exactly when it has a miss, and a longer run never lowers either of its worst times. So those count its jobs that finished, and its oldest unfinished one if that has missed its deadline. That job is taken to finish at the run's end, plus its work left and its unpaid migration cost, but isn't in `jobs_finished`.

## Other rules
- Every task releases its first job at tick 0. A deadline may be shorter or longer than the period, and shorter than the execution time.
- A job that finishes exactly at its deadline is on time. One that misses runs on until it's finished, under its old deadline.
- Two jobs of one task never run at once. A job is ready once it has been released and the task's earlier jobs have finished. A job that waits behind another can still miss its own deadline.
- A running job keeps its processor. Then, in order of deadline, a job that resumes gets the one that it last ran on, if that's free. The others get the lowest-numbered free ones, in order of deadline.
- A job that's preempted while it pays for a migration still owes the rest. If it then moves again, it owes another whole cost on top.
- A job's first start is never a migration, wherever the task's last job ran.
- A deadline at the very end of a run is judged, and a later one isn't.
- A query parameter that a route doesn't take is refused even if its value is empty, and only the first is named. That comes after the 401 for someone who isn't logged in, and before the 404 for an id that isn't theirs.
- Utilization is summed exactly, and then rounded up to six places. Searches use that figure.
- A set's hyperperiod is null if it's over 10^13 ticks. Such a set can still be run for a number of `ticks`. A search sorts it as the longest, and finds it by `hyperperiod = null` but not by `hyperperiod > 1000`.
- One address may join 600 times an hour.
- Sets, runs and studies are each numbered in one sequence for all members, so a gap in my ids tells me roughly how many others were added, though not whose or what. Adding a study while another's rows are being saved can skip an id too.
- A saved set, run or study can't be edited.
- A run whose size is up to 100,000 has its summary as soon as it's added.
- A study is always computed in the background, however small, and its rows appear together. A server computes one of a member's studies at a time, and their summaries don't wait for it. If the one that's being computed is deleted, the next may wait some 15 seconds for it to stop.
- A `max_ticks` of null is the same as leaving it out.
- A member can have 10,000 task sets, 10,000 runs and 1,000 studies, and past those gets 409. They can have 100 summaries and studies waiting in all, and each server sends them 4 timelines or downloads at once. Past those they get 429. A run or a study that's deleted stops counting at once.
- The reply to a write that has an `idempotency-key` is kept for a day, even if its set is deleted, and counts toward no limit.
- If the database hangs, a request fails after about 30 seconds, even a timeline or a download.
- A timeline or a download is cut off if it computes for 60 seconds without sending anything.
