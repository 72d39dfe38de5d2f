# Reviews

## 2027-01-07, at d361e08
**No bug found.** Tasks below are (period, execution time, deadline).

### What I tried, on the built server
- 1,000 random runs and 2,750 study rows, against a tick-by-tick model of my own, written from the rules. Every timeline, part of a timeline, sheet, summary, row and study page agreed, including limits just before, at and after a repeat.
- Odd names, numbers, filters and windows, and paging through ten sort orders with ties and null hyperperiods.
- A stranger and another member on every route for a set, a run or a study, repeated idempotency keys, and 40 members adding and deleting at once.
- Eleven runs of the largest size or length. The slowest summary took 20 seconds, and the slowest sheet, of 50 million misses, took 35. I also filled the quotas for runs and for waiting work.
- Readers that were slow, stalled or hung up, a set deleted during its download or study, dropped database connections, and stops and crashes while busy. No summary or study was lost, and no sheet that was cut off looked whole.

I read the pages' HTML, but didn't see them in a browser.

### For the owner to decide
Each of these is as README.md or NOTES.md says, but could hurt a user.
1. **Should a row that the bound will settle skip its simulation?** Eight tasks (p,10,p), with p of 97, 101, 103, 107, 109, 113, 127 and 131, take 8 seconds to study on 2 to 4 processors at no cost. When 30 members asked at once, it took 231 seconds, on one core of four, and another member's one-task study waited 31. The ticket says that a row follows its schedule first. But these rows can't miss, and their hyperperiod is past their limit, so the answer is known from the start.
2. **Should the bound settle rows that have a migration cost?** This is the open question in NOTES.md. With a cost of 1, the ticket's case 1 is `undecided` beside `within_bound: true` on 3 and 4 processors, and has no `fewest_processors`, which is what the ticket complained of. The reason for it holds: (3,1,3), (4,2,4), (8,4,8) on 2 processors with a cost of 3 are within the bound, and miss at tick 16.
3. **Should a task's worst times count a late job that hasn't finished?** Run (20,9,20), (10,6,10) on 1 processor for the default hyperperiod. Task 2 has `misses: 1`, but `worst_tardiness: 0` and `worst_response_time: 6`, which is within its deadline of 10. Someone who reads just those two would take the task to be on time.
4. **Should storage have a limit?** One member saved and deleted a set of 1,000 tasks 1,000 times, each with a new `idempotency-key`. In 16 seconds that left 69 MB of replies, which are kept for a day and count toward no quota. Anyone who can reach the server may join, and so could fill its disk.
5. **Should `hyperperiod > 1000` find a set whose hyperperiod is null?** It leaves out (1000000000,1,1000000000), (999999999,1,999999999) with no warning, though a sort puts that set as the longest.

## 2027-01-07, at 3f207a6
**No bug found.** This review looked where the one above didn't.

### What I tried, on the built server
- 150 runs, and a study row for each, with 12 to 1,000 tasks on up to 256 processors, against a tick-by-tick model of my own. In 85 of them every time was multiplied by 4,999,999. Each timeline, sheet and summary agreed, and so did each row's first miss.
- 2,000 random searches against exact arithmetic, with `and`, `or`, `not`, `in`, numbers of seven places and sorts on several fields. I also paged through a full quota of 10,000 sets, and followed the pages' links through 230 runs and 230 studies.
- Two servers on one database, with one idempotency key sent to both at once, and a logout on one that the other has to honor.
- An upgrade through the builds at 30c5478 and 05b9417, with a crash before each step. The old run and the old study were unchanged, and the waiting summary and study were finished.
- A sheet cut off by a stop or a crash under HTTP/1.0, which a proxy may use and which has no end marker. The client always got an error. A summary and a study also outlasted four stops in a row, and another pair four crashes.
- The forms, with the headers that a browser sends, requests from another site, a wrong host name, the proxy setting, `HEAD`, and unknown or repeated JSON fields. README.md's example does what it says.
- 150 logins at once, one member writing on 64 connections, and 30 members each reading the last ticks of a run near the largest size. None failed.

I didn't see the pages in a browser either, or open a sheet in a spreadsheet program.

### For the owner to decide
The five above still stand. No rule forbids any of these, but each could hurt a user.
1. **Should a summary that takes a moment wait behind long ones?** 30 members each ran the eight tasks of question 1 above for 100 million ticks, on 2 processors with a cost of 1. Then another ran (3,1,3) on 1 processor for 160,000 ticks. That summary takes 0.1 seconds on an idle server, but came after 87, while the server used one core of four. So summaries queue as studies do, and skipping a row's simulation wouldn't help them.
2. **Should a query parameter that a route doesn't know be refused?** An unknown field in a body gets 400, but in a query it's ignored. `GET /task-sets?task_count=5` lists every set, as if each had matched. `POST /task-sets/1/runs?hyperperiods=50`, with no length in its body, adds a run of one hyperperiod.
3. **Should a sheet take `from` and `until`, as a timeline does?** (1,2,1) on 1 processor for 2 million ticks gives 2,000,001 lines, even with `?from=0&until=1000`. Excel holds 1,048,576 rows, and the lab has no way to download just the later misses.
4. **Should "fewest" say that lower counts weren't tried?** A study of (10,1,10) on 5 to 8 processors has a `fewest_processors` of 5, and its page says "Fewest processors: 5", though one is enough. The page does give the range, on the line above.
