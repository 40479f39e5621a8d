# Which Manuals Does This Touch
A broker that sends a changed passage to the editors whose machine variants could include it. Engineers give it rules about which options go together, and editors subscribe with the machines that their manuals cover. For each published passage, a small satisfiability solver looks for a buildable machine that meets both conditions, and the editor gets the passage with that machine as an example.

## Running it
    stet build
    ENGINEERS=eve:choose-a-long-random-token tmp/main --listen 127.0.0.1:7000

- `ENGINEERS` lists `name:token` pairs, between commas. Without it, nobody can change the rules.
- `--data DIR` is where the rules are saved (`data` by default). Subscriptions last as long as their connections.
- `--allowance STEPS` is how much searching the solver may do for each match. The default, 1,000,000, is about 10 ms.

There's no TLS, and anyone who can connect can subscribe and publish, so keep it on a network that you trust.

Connect with a tool such as `nc 127.0.0.1 7000`, and type the lines marked `>`. One client plays every part here.

    > SIGNIN choose-a-long-random-token
    OK
    > RULE heating heated tank requires thermostat
    OK
    > RULE power thermostat excludes battery
    OK
    > SUBSCRIBE workshop pump
    OK
    > SUBSCRIBE portable battery
    OK
    > PUBLISH draining heated tank and no export motor
    > Let the tank cool before you drain it.
    > .
    CHANGE draining workshop
    IF heated tank and no export motor
    EXAMPLE heated tank, pump, thermostat
    Let the tank cool before you drain it.
    .
    OK 1 matched 0 undecided

The portable manual isn't touched, since the two rules keep a heated tank and a battery apart.

## Conditions
An option is one or more words, made of ASCII letters, digits and `-_./`. Case doesn't matter, and options needn't be declared. Rules, subscriptions and passages all use these forms, which are listed from the tightest binding to the loosest.

| Form | Meaning |
|-|-|
| `always`, `never`, `(A)` | Every machine, no machine, and grouping |
| `no A`, `not A` | A is false |
| `A and B` | Both are true |
| `A or B` | At least one is true |
| `A requires B`, `A excludes B` | If A is true, then B is true, or is false |

So `pump excludes fan or battery` bans each of the two, while `pump excludes fan and battery` bans only having both.

## The protocol
A request is a line that ends with LF or CR LF. A name is one word of printable ASCII.

| Request | Reply |
|-|-|
| `SUBSCRIBE manual condition` | `OK`. It's `OK unbuildable` if the rules allow no such machine at present, and `OK undecided` if the solver can't tell |
| `UNSUBSCRIBE manual` | `OK` |
| `PUBLISH passage condition`, then lines of UTF-8 text, then a lone `.` | `OK n matched m undecided`, which counts the notices that were queued |
| `SIGNIN token` | `OK` |
| `RULE name condition` (engineers) adds or replaces a rule | `OK` once it's saved, or `OK undecided` if the solver can't tell whether anything is still buildable |
| `DROP name` (engineers) | `OK` once it's saved |
| `RULES` | `OK n`, then n lines of `name condition` |

A refusal is `ERR code detail`, and src/refusal.stet explains the codes. It changes nothing, unless its detail is `it may have been saved`.

A notice can arrive between any two replies. It has `CHANGE passage manual`, then `IF condition`, then either `EXAMPLE options` or `UNDECIDED`, then the text and a lone `.`. The example machine has the listed options and no others. The text's lines are passed on unchanged, so by convention a publisher doubles a `.` that begins a line, and an editor undoes that.

Where it can, the broker says why it ends a connection: `BYE behind`, `stopping`, `full`, `timeout` or `too_long`. An editor gets nothing that's published until they subscribe again.

| Limit | |
|-|-|
| A request line, a passage's text, a name or an option | 8 KiB, 64 KiB, 80 bytes |
| A condition | Nested 1,000 deep |
| Subscriptions | 64 for each connection, 2,000 in all |
| Rules | 5,000, with 1 MiB of text and 100,000 nodes in all |

No condition is refused as too complex. Each is put in a normal form if that has at most 10,000 nodes and takes at most 100,000 steps to build. Otherwise it's matched as it was written, as a list of 13 or more variants such as `model 1 and market 1 or model 2 and market 2 or …` is.
- **Equivalent conditions** that both get a normal form reach the very same editors, and agree on who is undecided. If one is matched as it was written, they may differ in who gets `UNDECIDED`: where the allowance runs out for one, the other may give an example or nothing. They may also show different examples.
- **Towards the quota of nodes,** a rule counts the nodes of its normal form, which is typically about one for each option. A rule that's matched as it was written counts one node each time that it names an option, `always` or `never`. Both kinds count alike towards the number of rules and their text.

On four cores, publishing to 2,000 subscriptions takes about 0.3 s under 170 rules, 3 s under 5,000, and up to 50 s under the most complex rules that are allowed. It can take three times as long if rules or subscriptions arrive meanwhile. Finding that a condition has no normal form takes about 25 ms, and is done again for each such rule at startup, so 2,500 of them take a minute to load.

## The allowance
How long a list of variants the default allowance decides depends on the rules, and **no length is safe under all rules**. Where it runs out, the editor gets the passage as undecided, so nobody is missed.

It decides a list that fills a line, against one option, beside thousands of small rules such as `A requires B`. It goes much less far if a machine can be only one model for one market, by rules such as `model 0 excludes model 1 or model 2 or …`, since each model that the solver tries brings in most of those rules. These lengths are for two lists of variants such as `model 7 and market 3`, under just such rules, whether the lists share a variant or not.

| Models | Markets | Decided in every draw, up to | Can run out at |
|-|-|-|-|
| 20 | 10 | 100 variants each | |
| 50 | 10 | 12 | 50 |
| 100 | 10 | 5 | 30 |
| 200 | 4 | 2 | 20 |
| 400 | 4 | 1 | 5 |

Between the last two columns, it depends on the lists and on the order of the rules' names. In each row, a list of up to 280 variants, which about fills a line, is decided against a single variant. More rules can lower all of these lengths. With 200 models, one list of 100 variants is undecided by itself if a different rule bans each of them. These are results on drawn lists, which test/lists.py repeats, and not bounds for every list.

## How it works
**syntax** reads a condition into a **formula**, and **diagram** puts that in a normal form, so that the solver doesn't see how it was worded. **encoding** turns the diagram, or the formula if there's no diagram, into **clauses** for the **solver**, and **matching** checks the solver's answer. **broker** matches a passage against each subscription in the **hub**, under the saved **rulebook**, and the hub puts each **notice** in its editor's **outbox**. **talk** and **protocol** handle the connections, and **turns** has the queues where requests wait for each other. **tree** is only for proofs.

## What's proved, checked and tested
The proofs are about calls that return, and assume that the store and some other library code work as their authors say.

### Checked as it runs
The solver's search isn't proved. Instead its answer is **checked on every match**, and if a check ever failed, the publisher's connection would end and nobody would get the passage.
- An example is tried on the passage's condition, the subscription and every rule.
- "No such machine" has to come with an argument, which is followed step by step.
- No option in an example is empty, or has a comma or a newline.

Each change to the rules is checked too: a rule is in force with just the text that's saved for it.

### Proved
Of conditions, once their syntax has been read:
- None is refused for its size or shape. A full quota can still refuse a rule or a subscription.
- Equivalent conditions that both get a normal form get the very same one. Under the same rules, a match then has the same verdict for either wording, down to the example and whether it's undecided. That holds for passages and for subscriptions.
- Of two equivalent passages, one is never ruled out where the other gets an example, even without a normal form.

Of a publish:
- It uses every rule and every subscription. After the matching and before the notices are queued, it has found that the rules' revision is the same, that no subscription is new, and that no shutdown has begun. Every change to the saved rules raises the revision. That nothing happens between those findings and the queuing is only tested.
- It matches the passage at most three times. That it then goes out, however busy other clients are, is only tested.
- There's a notice for each subscription where a buildable machine meets both conditions. That covers the normal form, the clauses for conditions with and without one, and the second check.
- Each notice has that passage and its subscription's manual. Its third line is either `UNDECIDED`, or `EXAMPLE` and the options of one machine, with none added or left out. Because of the first check, that machine satisfies both conditions and all the rules.
- Each match gives an undecided notice just when the solver gave up. That the publish gives each match the whole allowance, and marks nothing else as undecided, is only tested.
- Each notice is queued for its subscription's connection and no other, after those that were waiting, unless the subscription has ended or the editor is behind. An editor is marked as behind only if over 8 MiB was waiting, and then has nothing more queued. Each notice counts as its size, or at most 16 bytes more.
- A publish that's refused queues nothing, and nothing else queues a notice.

Between publishes:
- A subscription stays as it is until it's unsubscribed or its connection leaves, and neither of those ends anyone else's.
- A notice stays in its outbox until its connection takes it, in order, or leaves. Writing it to the socket is only tested.
- After startup, the rules change only through a function that needs an engineer's sign-in, and that returns only once the store has said that the change is saved. Adding or dropping a rule touches no other. Checking the token is left to a library.

### Only tested
- The solver's answers pass the checks, it gives up only when its allowance is spent, and the default goes as far as "The allowance" says.
- Which conditions get a normal form.
- Reading requests and conditions, passing each request on for the right connection, a notice's other lines, and the counts in a reply.
- That a subscription gets a passage only once, that all editors get passages in the same order, and that an editor who's behind is told and disconnected.
- Sign-in, quotas, and that confirmed rules and drops survive a crash and are loaded again.
- Requests that overlap, such as a rule or a subscription that changes during a publish.
- That a shutdown sends the notices that were queued.
- That 256 MB is enough for hundreds of requests at once under rules of about 10,000 nodes, or for 1,500 passages that wait for one editor.

The whole server is also run against a plain model, src/model.tests, through drawn rules, drops, subscriptions, passages, hang-ups and restarts. That uses four options and one request at a time, so it never runs out of allowance.
