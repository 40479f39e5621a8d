# Which Manuals Does This Touch
An equipment maker's manuals share passages, and each passage is marked with the machines that it applies to, such as `heated tank and no export motor`. When a passage changes, someone has to work out which manuals it touches. This program is a broker that does that, and sends the passage to those manuals' editors.

Three kinds of people connect to it over TCP.
- **Engineers** give it rules about which options go together. A machine that satisfies every rule is *buildable*.
- **Editors** subscribe, with a condition that describes the machines in their manual.
- **Authors** publish passages, and the broker keeps the latest version of each.

For each passage and each manual, a small satisfiability solver looks for a buildable machine that meets both conditions. If there is one, the editor gets the passage, with that machine as an example. The solver has an *allowance* of work, and if that runs out, the editor gets the passage anyway, marked as *undecided*.

The first three sections are all that you need to begin. [The fine points](#the-fine-points) come after them.

## Running it
Build the broker and start it. It runs until you stop it with Ctrl-C or SIGTERM.

    stet build
    ENGINEERS=eve:choose-a-long-random-token tmp/main --listen 127.0.0.1:7000

- `ENGINEERS` lists `name:token` pairs, between commas. Without it, nobody can change the rules.
- `--data DIR` is the folder where the rules and passages are saved, which is `data` by default. Subscriptions aren't saved, and last as long as their connections.
- `--allowance STEPS` is how much searching the solver may do for each match, from 0 to 100,000,000. The default is 1,000,000, which takes about 10 ms.

There's no TLS, and anyone who can connect can subscribe, publish and withdraw, so keep the broker on a network that you trust.

It's ready when it prints `listening on 127.0.0.1:7000`. The first start also prints two warnings, and neither means that anything has gone wrong.
- **The warning about `DATA_THERE`** says that the folder had no data, so the broker is starting empty. Set `DATA_THERE=1` on later starts. The broker then refuses to start if the data is missing, as it would be after a mistyped `--data`.
- **The warning about backups** says that the broker knows of no copy of its data on another machine, and it comes at every start. The broker makes no backups itself. `stet deploy backup` writes a tool that does, and `BACKUP_SENT` names the folder where that tool leaves its receipts. If the data needs no backup, set `BACKUP_SENT=none`.

When the broker ends, its exit code says why.

| Code | Meaning |
|-|-|
| 0 | It was told to stop, and did. |
| 1 | It failed for a reason that isn't listed here, such as a port that's in use. |
| 2 | An option or a setting is wrong, or `DATA_THERE=1` is set and the data is missing. |
| 3 | Another broker is using the data, or the data is older than its last backup. |
| 4 | The data is damaged. |
| 101, 102 | It hit a bug outside any request (101), or ran out of memory (102). |
| 143 | The shutdown interrupted a write. |

## A first session
Start the broker on empty data, connect with a tool such as `nc 127.0.0.1 7000`, and type the lines that are marked `>`, without the mark. The other lines are what the broker sends. One connection plays every part here, and each example goes on from the one before.

### Publishing a passage
Sign in as an engineer and add two rules. Then subscribe for two manuals, and publish a passage, whose text ends with a lone `.`.

    > SIGNIN choose-a-long-random-token
    OK
    > RULE heating heated tank requires thermostat
    OK
    > RULE power thermostat excludes battery
    OK
    > SUBSCRIBE workshop pump
    OK
    > SUBSCRIBE portable battery
    OK
    > PUBLISH draining heated tank and no export motor
    > Let the tank cool before you drain it.
    > .
    CHANGE draining workshop 1
    IF heated tank and no export motor
    EXAMPLE heated tank, pump, thermostat
    Let the tank cool before you drain it.
    .
    OK 1 matched 0 undecided

The workshop manual's editor gets a `CHANGE` notice, with the passage's number, and the author gets the `OK`. The portable manual isn't touched, since the two rules keep a heated tank and a battery apart.

Options aren't declared, so **a misspelt option is a new option**, and nothing warns of it.

**An author has to read the replies,** since a passage is sure to be kept only once its `OK` has come. Of 3,000 publishes that were sent just before the connection was fully closed, 2 were kept.

### Catching up
Subscribing sends no old passages. An editor who has been away asks for the manual's `CONTENTS`, fetches each passage that they don't have at that number, and removes any that isn't listed. From then on they follow each `CHANGE` and `GONE`, and ask again after a `RECHECK`, which says that the rules have changed.

Here the portable manual is empty at first. Dropping a rule then brings the passage into it.

    > CONTENTS portable
    OK 0
    > DROP power
    RECHECK portable
    OK
    > CONTENTS portable
    OK 1
    draining 1
    > FETCH draining portable
    CHANGE draining portable 1
    IF heated tank and no export motor
    EXAMPLE battery, heated tank, thermostat
    Let the tank cool before you drain it.
    .
    OK

Now the author narrows the passage's condition. It takes the next number, and leaves the portable manual.

    > PUBLISH draining heated tank and no battery
    > Let the tank cool before you drain it.
    > .
    CHANGE draining workshop 2
    IF heated tank and no battery
    EXAMPLE heated tank, pump, thermostat
    Let the tank cool before you drain it.
    .
    GONE draining portable
    OK 1 matched 0 undecided

### Repeats
An authoring tool can publish all of its passages, changed or not. A publish that has the kept text and an equivalent condition is a *repeat*. The passage keeps its number, and the editors who have it aren't sent it again.

    > PUBLISH draining not (Battery or no Heated Tank)
    > Let the tank cool before you drain it.
    > .
    OK unchanged
    > CONTENTS workshop
    OK 1
    draining 2

### Withdrawing a passage
A withdrawal takes the passage out of every manual that has it.

    > WITHDRAW draining
    GONE draining workshop
    OK

## What's proved, and what's only tested
The broker is written in Stet, whose compiler proves some of its rules for every input. This is a summary, and [Exactly what's proved](#exactly-whats-proved) has the whole list, with what each proof assumes.

The solver's search isn't proved, so **its answer is checked on every match**. An example is tried on the passage's condition, the subscription and every rule, and an answer of "no such machine" has to come with an argument that holds. Given those checks, **these things are proved**:
- If a buildable machine in a manual could include a published passage, a notice is queued for that manual, unless it's a repeat of a passage that the manual has, or the editor has fallen behind. Such a passage is never reported `GONE`, or left out of the manual's contents.
- A passage is matched as undecided only if the solver gave up.
- Of two equivalent passages, one is never ruled out where the other gets an example. If both are simple enough to be put in a [normal form](#normal-forms), they get the very same answers.
- A publish is saved as a repeat only if it has the kept text, and its condition is worded the same or is equivalent.
- No notice is queued until its change has been saved, and only a signed-in engineer can change the rules.

**These things are only tested:**
- Requests are read correctly, and replies and notices are written out correctly.
- The solver gives up only when its allowance is spent.
- Requests that overlap get the right answers, and an editor who follows the notices ends up with exactly their manual's passages.
- Confirmed changes survive a crash, and a shutdown sends the notices that are owed.
- Tokens are checked, and the quotas are kept.

To run the proofs and the tests, use `stet prove` and `stet test --scripts`.

# The fine points

## Conditions
An option is one or more words, made of ASCII letters, digits and `-_./`. Case doesn't matter. Since options aren't declared, a rule about `thermostst` says nothing about `thermostat`, and `heated tank without export motor` is one option.

Rules, subscriptions and passages all use these forms, which are listed from the tightest binding to the loosest.

| Form | Meaning |
|-|-|
| `always`, `never`, `(A)` | Every machine, no machine, and grouping |
| `no A`, `not A` | A is false |
| `A and B` | Both are true |
| `A or B` | At least one is true |
| `A requires B`, `A excludes B` | If A is true, then B is true, or is false |

So `pump excludes fan or battery` bans each of the two, while `pump excludes fan and battery` bans only having both.

Conditions are *equivalent* if they're true of just the same machines, buildable or not, so the rules play no part in that.

### Normal forms
No condition is refused as too complex. Each is put in a normal form if that has at most 10,000 nodes and takes at most 100,000 steps to build. Otherwise it's matched as it was written, as a list of 13 or more variants such as `model 1 and market 1 or model 2 and market 2 or …` is.

**Equivalent conditions** that both get a normal form reach the very same editors, and agree on who is undecided. If one is matched as it was written, they may differ in who gets `UNDECIDED`: where the allowance runs out for one, the other may give an example or nothing. They may also show different examples.

## The protocol
A request is a line that ends with LF or CR LF. A name is one word of printable ASCII.

| Request | Reply |
|-|-|
| `SUBSCRIBE manual condition` | `OK`. It's `OK unbuildable` if the rules allow no such machine at present, and `OK undecided` if the solver can't tell |
| `UNSUBSCRIBE manual` | `OK` |
| `PUBLISH passage condition`, then lines of UTF-8 text, then a lone `.` | `OK n matched m undecided` once it's saved, in place of any passage of that name. That counts the `CHANGE` notices that were queued. A repeat gets `OK unchanged` once it's saved |
| `WITHDRAW passage` | `OK` once it's saved, or `ERR missing` |
| `CONTENTS manual` | `OK n`, then a line `passage number` for each passage in the manual, in byte order of their names. An undecided one's line ends with ` undecided` |
| `FETCH passage manual` | The passage's `CHANGE` notice, with an example under today's rules, and then `OK`. It's `ERR missing` if the passage isn't in the manual |
| `SIGNIN token` | `OK` |
| `RULE name condition` (engineers) adds or replaces a rule | `OK` once it's saved, or `OK undecided` if the solver can't tell whether anything is still buildable |
| `DROP name` (engineers) | `OK` once it's saved |
| `RULES` | `OK n`, then n lines of `name condition` |

A kept passage is *in* a manual if publishing it now, with a new text, would reach that subscription, with an example or as undecided. `CONTENTS` and `FETCH` name a manual of the same connection, and get `ERR missing` for any other. Either answer takes in every change that was notified before it, and none that's notified after it.

A refusal is `ERR code detail`. The code is `unknown`, `token`, `denied`, `syntax`, `exists`, `missing`, `conflict`, `full` or `down`, and src/refusal.stet explains each. A refused request changes nothing, unless its detail is `it may have been saved`.

A notice can arrive between any two replies, and there are three kinds.
- **`CHANGE passage manual number`** is followed by `IF condition`, then either `EXAMPLE options` or `UNDECIDED`, then the text and a lone `.`. Each publish that's saved takes the next number, from 1, unless it's a repeat, and no number is taken twice. The example machine has the listed options and no others. The text's lines are passed on unchanged, so by convention a publisher doubles a `.` that begins a line, and an editor undoes that.
- **`GONE passage manual`** says that a publish or a withdrawal took the passage out of the manual.
- **`RECHECK manual`** says that a rule has changed since the subscription was given its `CONTENTS`. It gets no more of these until it asks again. A change to the rules sends no `CHANGE` or `GONE`.

### When a connection ends
Where it can, the broker says why it ends a connection: `BYE behind`, `stopping`, `full`, `timeout` or `too_long`. An editor then has to subscribe again, and catch up. `BYE stopping` comes only after the notices of every change that was saved.

A client that has closed its connection can look like one that has closed only its sending side, so one rule covers both. **A `CONTENTS` that's still running or waiting 5 s after either close gets `ERR down`, and the connection ends, with its subscriptions.** After a reset, that may be sooner. Publishes from a client that has closed only its sending side are still all answered, even after such a refusal, and each other request between the refusal and a publish gets `ERR down` too. The 5 s count from when the close reaches the broker, and TCP holds it back behind more than about 100 KB of unread requests.

## What counts as a repeat
A `PUBLISH` is a repeat if it has the same text as the kept passage with its name, and an equivalent condition. Any other is an ordinary publish, with the next number. The lines are compared byte for byte, but CR LF and LF are the same line ending. Two empty texts are the same.

A repeat keeps its number and uses none up, and no manual that has the passage is sent it again. Its condition is saved as it's now worded, which `FETCH` shows. The limits count it like any other replacement.

The same wording, or the same normal form, is always equivalent. If either condition has no normal form, the solver looks for a machine that meets just the one, and then just the other, with the whole allowance for each. **If that runs out, it's an ordinary publish.** The default is enough for a reordered list of variants that fills a line.

**A repeat can still move a passage,** if a wording that has no normal form is undecided where the other is ruled out, or the other way round. A manual that gains the passage gets `CHANGE` with the kept number, so numbers don't always arrive in order, and one that loses it gets `GONE`. The reply is still `OK unchanged`.

Only the kept passage counts, and it still does after a restart. Going back to an earlier text or condition isn't a repeat, nor is using another passage's text, or publishing a passage after its withdrawal.

## Limits
| Limit | |
|-|-|
| A request line, a passage's text, a name or an option | 8 KiB, 64 KiB, 80 bytes |
| A condition | Nested 1,000 deep |
| Subscriptions | 64 for each connection, 2,000 in all |
| Rules | 5,000, with 1 MiB of text and 100,000 nodes in all |
| Kept passages | 20,000, with 64 MiB of conditions and text in all |

**Towards the quota of nodes,** a rule counts the nodes of its normal form, which is typically about one for each option. **A rule that lists 12 variants can count 8,190,** though, so the 13th such rule is refused. A rule that's matched as it was written counts one node each time that it names an option, `always` or `never`. Both kinds count alike towards the number of rules and their text.

## Damaged data
The broker refuses to start on most damaged data, but **a data file that's cut short, as by a bad copy, can load without its last passages.** Their numbers are then used again. In one trial, 18 of 50 passages were left, and the next publish took number 19. An editor can't trust the numbers after that, so every editor should then fetch everything.

## How long it takes
These times are for four cores, which requests that run at once have to share.

### Publishing
Publishing to 2,000 subscriptions takes about 0.3 s under 170 rules, 3 s under 5,000, and up to 50 s under the most complex rules that are allowed. It can take twice as long if it changes a kept passage's condition or rewords one that has no normal form, and twice as long again if a rule or that passage changes meanwhile. A withdrawal takes as long as a new passage. A repeat needs no matching if its condition has the kept one's wording or normal form, and then takes about 10 ms under 5,000 rules.

### Contents and fetches
`CONTENTS` matches every kept passage, so it's slow on a full broker.

| Rules | The passages' conditions | `CONTENTS` of 20,000 passages |
|-|-|-|
| None | Short | 0.1 s |
| None | Each lists 12 variants | 18 s |
| 170 | Short | 1 to 2 s |
| 5,000 | Short | 25 s |
| The most complex that are allowed | Short | 3 to 8 minutes |

Add about 90 s if none of the passages' conditions has a normal form, and 50 s if every match uses up the default allowance. A `FETCH` takes 5 ms under 5,000 rules.

**Editors who catch up together wait for each other,** as they do after a restart or a change to the rules. With 20,000 passages and 170 rules, one editor took 1 s, and 40 took 49 s. An editor's notices wait meanwhile, and count towards the 8 MiB that puts them behind.

### Starting
Finding that a condition has no normal form takes about 25 ms, and is done again for each such rule at startup, so 2,500 of them take a minute to load. Kept passages' conditions aren't read at startup, and a full broker's passages add about 0.2 s.

## Memory
The quotas don't bound memory, and their extremes need this much, which adds up. Once memory is short, every publish and subscription gets `ERR full`, and a request that runs out has its connection reset.

| Extreme | Memory |
|-|-|
| 2,000 subscriptions of the most complex kind | 2.1 GB |
| A publish to 2,000 subscriptions, if the rules put 1 MiB of options in every example | 2.2 GB, for each that's being matched or sent |
| Matching under the most complex rules | 0.3 GB |
| 64 MiB of kept passages | 0.1 GB, and as much again for each `CONTENTS` during which they're all replaced |

## The allowance
How long a list of variants the default allowance decides depends on the rules, and **no length is safe under all rules**. Where it runs out, the editor gets the passage as undecided, so nobody is missed. That's a right answer for a long list, and these are the default's limits.

Beside thousands of small rules such as `A requires B`, it decides a list such as `model 1 and market 1 or model 2 and market 2 or …` of any length that fits in a line, against one option or against its own opposite. That's so where the rules lead straight from each banned variant to a clash. Two other kinds of list run out sooner.
- **A list whose variants differ in just one option,** such as `model 1 or model 2 or …`, can cost a pass over all of the rules' options for each variant that's ruled out. So can one whose variants take a search to rule out. Beside 4,600 small rules with 8,600 options, by which `battery` bans each model, a plain list of 25 models is decided against `battery`, and **one of 30 is undecided**.
- **A list in which some variants have an option and others have `no` that option** can run out from about 50 variants, even with no rules.

It also goes much less far if a machine can be only one model for one market, by rules such as `model 0 excludes model 1 or model 2 or …`, since each model that the solver tries brings in most of those rules. These lengths are for two lists of variants such as `model 7 and market 3`, under just such rules, whether the lists share a variant or not.

| Models | Markets | Decided in every draw, up to | Can run out at |
|-|-|-|-|
| 20 | 10 | 100 variants each | |
| 50 | 10 | 12 | 100 |
| 100 | 10 | 5 | 50 |
| 200 | 4 | 2 | 20 |
| 400 | 4 | 1 | 5 |

Between the last two columns, it depends on the lists and on the order of the rules' names. In each row, a list of up to 280 variants, which about fills a line, is decided against a single variant. More rules can lower all of these lengths. These are results on drawn lists, which test/lists.py repeats, and not bounds for every list.

## Exactly what's proved
The proofs are about calls that return, and assume that the store and some other library code work as their authors say.

### Checked as it runs
The solver's search isn't proved. Instead its answer is **checked on every match**, and if a check ever failed, the connection that asked would end and nobody would get the answer.
- An example is tried on the passage's condition, the subscription and every rule.
- "No such machine" has to come with an argument, which is followed step by step.
- No option in an example is empty, or has a comma or a newline.

Each change to the rules is checked too: a rule is in force with just the text that's saved for it. So is each publish and withdrawal, just before its notices are queued: the rules' revision is the one that it was matched under, and it has matched every subscription.

### Proved
Below, a passage *fits* a manual if a buildable machine meets both of their conditions. It *reaches* the manual if the solver finds such a machine or gives up.

Four things that these proofs rely on are **only tested**:
- What a publish or a withdrawal hands the store to save is that very change.
- If another author replaces or withdraws the passage during the matching, the broker sees that and starts again. So the rules on `GONE` and on who is told of a repeat are proved for the kept passage that the matching used.
- Nothing else changes between the last check and the queuing of the notices.
- Requests are read rightly, and replies and notices are written out rightly. Of that text, only a `CHANGE`'s third line is proved.

Of conditions, once their syntax has been read:
- None is refused for its size or shape. A full quota can still refuse a rule or a subscription.
- Equivalent conditions that both get a normal form get the very same one. Under the same rules, either wording then gets the same answer, down to the example and whether it's undecided. That holds for passages and for subscriptions.
- A normal form that's worded as a list again is true of just the same machines.
- Of two equivalent passages, one is never ruled out where the other gets an example, even without a normal form.

Of a publish or a withdrawal:
- It's matched under all of the latest rules.
- Each manual that the new passage fits gets a `CHANGE`, unless it's a repeat of a passage that already reached that manual.
- A `CHANGE` is for that passage and that manual. Its third line is either `UNDECIDED`, or `EXAMPLE` and exactly the options of one machine. Because of the first check above, that machine satisfies both conditions and all the rules.
- No manual that the new passage fits gets `GONE`.
- If a passage is withdrawn, or is now for other machines, each manual that it fitted gets `CHANGE` or `GONE`.
- A match says `UNDECIDED` only if the solver gave up. It says `GONE` just when the old passage reached the manual and no new one does. That notices pass this on unchanged is only tested.
- Notices are queued only once the store has confirmed the save, and a refused request queues none. No save begins once a shutdown has.
- It has at most three rounds of matching. That it then goes out, however busy other clients are, is only tested.
- Keeping a passage keeps its condition and text, and touches no other passage. A withdrawal frees no number.

Of repeats:
- A passage is saved as a repeat only if it has the kept text, and the kept wording or an equivalent condition. It then keeps its number and uses none up, and any other takes the next number. What's reported to the author goes by how it was saved.
- With the kept text, the same wording or the same normal form is always matched as a repeat. That the solver recognizes other equivalent conditions is only tested.
- A repeat is never sent to a manual that the kept passage fits.
- A manual gets no notice if both conditions reach it, or neither does. If the condition is worded as the kept one is, nobody gets a notice.
- Matching is skipped only where both conditions would get the same answer for every manual.

Of catching up, for the rules and passages as they were when notices were last queued:
- `CONTENTS` has every kept passage that fits the manual. Each one that it lists is kept, is at its latest number, and fits unless it's marked as undecided.
- `FETCH` finds every passage that fits, with its kept number and text. Any example satisfies both conditions and all the rules.
- Once a change to the rules is saved, each subscription that's due a `RECHECK` gets one, and no other gets anything. That `CONTENTS` makes it due one, until the rules next change, is only tested.

Of notices and subscriptions:
- Only a publish, a withdrawal or a change to the rules queues a notice.
- Each notice is queued for its own editor and no other, unless the subscription has ended or the editor is behind. It waits, in order, until that connection takes it or leaves.
- An editor is put behind only if over 8 MiB of notices were waiting, or a saved change's notices were lost. Nothing more is then queued for them. A notice counts as its size, or at most 16 bytes more.
- A connection's own code ends with `BYE stopping` only after the hub has said that the editor is owed no notice. That the hub is right, and that the notices were written out, is only tested.
- A subscription stays as it is until it's unsubscribed or its connection leaves, and neither of those ends anyone else's.

Of what's saved:
- After startup, there are just two ways to change it, and each succeeds only once the store has confirmed the save. The one for rules needs an engineer's sign-in, and the other is handed only the passages. Checking the token is left to a library.
- Adding or dropping a rule touches no other.

### Only tested
- The solver's answers pass the checks, it gives up only when its allowance is spent, and the default goes as far as "The allowance" says.
- Which conditions get a normal form, and which of those are worded as lists again.
- Reading requests and conditions, passing each request on for the right connection, a notice's other lines, the counts in a reply, and the lines and order of `CONTENTS`.
- That a saved condition's text reads back as the same condition.
- That a subscription gets a passage only once, that all editors get passages in the same order, and that an editor who's behind is told and disconnected.
- That an editor who follows the notices ends up with exactly their manual's passages. That includes where an answer goes among the notices, and that each `CONTENTS` finishes while authors publish.
- Sign-in, quotas, and that confirmed rules, drops, publishes and withdrawals survive a crash and are loaded again, with no number taken twice.
- Requests that overlap, such as a rule or a subscription that changes during a publish, or two authors who publish the same passage.
- That CR LF and LF make the same text, and that repeats are recognized after a restart.
- That a shutdown sends the notices of every change that was saved in time, whatever the editor had asked for.
- That a client who closes its connection during `CONTENTS` is let go after 5 s, and that its publishes are answered.
- That a browser's request closes the connection and changes nothing, while a request that only looks like one is answered.
- That 256 MB is enough for hundreds of requests at once under rules of about 10,000 nodes, for 1,500 passages that wait for one editor, or for 64 MiB of kept passages.

The whole server is also run against a plain model, src/model.tests, through drawn rules, drops, subscriptions, passages, repeats, withdrawals, contents, fetches, hang-ups and restarts. That uses four options and one request at a time, so it never runs out of allowance.

## Finding your way in the code
Each name in bold is a module in src/.

These decide whether a passage fits a manual.
- **syntax** reads a **condition** into a **formula**, and **diagram** puts that in a normal form, so that the solver doesn't see how it was worded. **tree** is only for the proofs about that.
- A diagram can double with each variant of a list, so **variant_list** words a large one as a list again, from the diagram alone.
- **encoding** turns that list, or else the diagram, or the formula if there's no diagram, into **clauses** for the **solver**. **matching** checks the solver's answer.

These carry out the requests.
- An **edition** is a publish or a withdrawal. **broker** has its **impact** on each subscription worked out, saves it, and hands the notices to the hub.
- **storage** has all that's saved, which is the rules and the **shelf** of passages. The shelf says whether a publish is a repeat.
- The **hub** has the subscriptions, and puts each **notice** in its editor's **outbox**.
- **catch_up** answers `CONTENTS` and `FETCH` from what the hub has announced so far.
- **turns** has the queues where requests wait for each other, and **worker** does long work on another thread.

These handle the connections.
- **main** starts the broker, and **talk** serves each connection, with the requests of **protocol** and the codes of **refusal**.
- **access** signs engineers in, **browser** turns away web pages, and **hang_up** notices a close during a request.

A module's own tests are beside it. The tests in src/scenes/ run the whole broker on a simulated network, disk and clock, with a file for each subject, and one of them plays the first session above. The scripts in test/ run the built broker at large sizes, and test/running.py starts it for them.

The scripts in slow/ try a shutdown and abandoned `CONTENTS` requests at full size, and the gate doesn't run them. After `stet build`, run one as `PROGRAM=tmp/main PORT=7000 slow/contents.py`.
