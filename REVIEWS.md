# Reviews

## 2027-01-09, at cb74fdd
One bug, which costs time and loses no data. I saw no wrong example, missed editor or panic.

### What I tried
All of it was on the built broker, over sockets, on four cores.
- About 560 drawn runs of 150 requests against truth tables of my own, with and without normal forms, at allowances from 0 to the default, with repeats and restarts.
- Six authors, who also changed rules, racing six editors who caught up. Forty kills and shutdowns during publishes.
- The limits on lines, texts, names and nesting, CR LF, text that looks like a notice, and requests that were cut off or not signed in.
- A full broker, 3,333 rules with no normal form and a restart, the largest allowance, little memory and failed writes.
- Data that was cut short, damaged, replaced in use, reached through a link, opened twice, or saved before passages were kept.

### Bug: editors who have gone hold up everyone's `CONTENTS` for minutes
**Input.** Publish `p0` to `p19999`, where `pN` has the condition `oM` and M is N mod 5,000. Add `RULE rM oM requires qM` for each M. Four times, a second apart, connect, send `SUBSCRIBE m pump` and `CONTENTS m`, and reset the connection. An editor whose client times out and tries again does the same. Ten seconds later, with one live editor subscribed to `pump`, publish `p1 pump` with a new text, and have that editor ask for `CONTENTS`.

**Right answer.** The publish gets `OK 1 matched 0 undecided`, since README.md says that subscriptions last as long as their connections. The contents take about 35 s, as they do alone, since nobody else is there.

**What it did.** The publish got `OK 5 matched 0 undecided`, and the contents took 171 s. Each abandoned request adds its whole time: after eight connections that were closed in the ordinary way, under other rules, contents that took 31 s alone took 284 s. The live editor gets no notices meanwhile. So a client that gives up after 30 s and tries again adds work faster than the broker can do it.

### For the owner to decide
Each of these was seen. Those that could hurt most come first.
1. **A repeat can change which machines a passage is for, and the editor never learns it.** This is the open question in NOTES.md. With `SUBSCRIBE all always`, publish `warn battery`, and then `warn no battery` with the same text. No notice is sent, and `CONTENTS` still says `warn 1`, so even an editor who catches up as README.md says goes on printing the warning for the wrong machines. That's hard to square with rule 2 in NOTES.md.
2. **Only reordering a long list can send a passage again,** at the default allowance. The ticket on repeats says that it isn't sent again, while rule 3 lets such lists differ in who is undecided. Add rules `r0000` onwards: `model i excludes model i+1 or … or model 99` for each i up to 98, and then the same for 10 markets. For i from 0 to 27, subscribe to the list of `model i and market (3i+1) mod 10`, and publish the list of `model 7i mod 100 and market i mod 10`. It arrives as `UNDECIDED`. Repeating it in reverse order sends `GONE`, and in the first order sends `CHANGE` with the same number, and so on each time. The author gets `OK unchanged`. It happened for 3 of 176 such pairs of lists.
3. **A data file that's cut short loses confirmed publishes, and their numbers are used again.** I published 50 passages, killed the broker, and cut state.1 halfway through its records, as a bad copy might. The broker started with 18 passages, and the next publish took number 19. The store's log said only that 4 bytes were being removed. An editor who has a passage at a reused number won't fetch its new text. A file that's empty, missing or has a flipped bit is refused.
4. **A misspelt option gives a machine that can't be built,** with no warning, as README.md says. `heated tank without export motor` is one option, so it escapes every rule about `heated tank`. `battery and/or mains` is one option too.
5. **An export no longer fills a gap that a change to the rules left.** If a rule kept a passage out of a manual and is then dropped, an editor who has never asked for `CONTENTS` gets no `RECHECK`, and gets nothing from a repeat either.
6. **An unchanged export is slow under many rules,** though it needs no matching. 20,000 identical repeats with no subscriptions took 4 s with no rules, and 159 s under 5,000. That agrees with README.md's 10 ms each.

## 2027-01-09, second review, at 5fd970e
Two bugs. Neither loses saved data, and I saw no panic. The code hasn't changed since the review above, whose bug I didn't try again.

Below, PAIRS(n) stands for `model 1 and market 1 or model 2 and market 2 or … or model n and market n`.

### What I tried
All of it was on the built broker, over sockets, on four cores. I checked replies and counts, and didn't repeat the truth tables.
- README.md's statements on the allowance and on times, with lists on each side of the limit on normal forms, and with drawn catalogs of up to 4,500 rules.
- Shutdowns while an editor's own request was unfinished, and handing the data over to a new broker during publishes and changes to the rules.
- Memory that ran short and was freed, a file size limit that was reached and lifted, six exports of 64 MiB in 256 MB, and 24,000 connections that came and went.
- Editors who read slowly, clients that closed early, and a whole catch-up by `FETCH`.
- Odd whitespace, lines that look like HTTP, empty and odd tokens, the deepest and widest conditions across a restart, and one data folder inside another.

### Bug 1: a list of 9 to 12 variants is undecided under a few small rules
**Input.** Start with empty data and the default allowance. For each i from 1 to 9, add `RULE ri model i excludes market i`. Send `SUBSCRIBE m pump`, and publish `p` with the condition PAIRS(9).

**Right answer.** `OK 0 matched 0 undecided`, and no notice, since each variant is banned. README.md says that the default "decides a list that fills a line, against one option, beside thousands of small rules such as `A requires B`". The owner has accepted `UNDECIDED` for long lists, but this one is short, and has nine rules beside it.

**What it did.** It replied `OK 0 matched 1 undecided`, sent the passage as `UNDECIDED`, and listed it in `CONTENTS`. So it did with 10, 11 and 12 variants and as many rules, while 8, 13, 20 and 280 were all decided. These went wrong too:
- With no rules at all, PAIRS(9) is sent as undecided to a manual for `not (PAIRS(9))`. Again that's so for 9 to 12 variants, and not for 8, 13, 20 or 200.
- Under the nine rules above, `RULE variants PAIRS(9)` leaves nothing buildable, but gets `OK undecided` and takes effect. A passage marked `fan` then goes to `m` as undecided. Likewise `RULE b not (PAIRS(n))` after `RULE a PAIRS(n)` is accepted for 9 to 12, and gets `ERR conflict` for 8 or 13.
- A plain list, `model 0 or model 1 or … or model 29`, is undecided against `battery` beside 4,600 small rules. Named `r0000` onwards, those are `oN requires qN` for N below 4,000, and then for each i below 200, `model i requires heater i`, `model i requires fan i` and `battery excludes heater i and fan i`. A list of 25 is decided, and so are 200 variants of the form `model i and market i`.

### Bug 2: a shutdown drops a confirmed notice if the editor's own request is still running
**Input.** Add 5,000 rules `oN requires qN`, and 1,984 subscriptions to `no pump`, so that a publish takes a few seconds. An editor sends `SUBSCRIBE m always`, and an author publishes `warn pump`. A second later, three more authors each publish a passage marked `pump`, and so does the editor, who goes on reading. Send SIGTERM as soon as the first author gets `OK 1 matched 0 undecided`.

**Right answer.** The editor gets `CHANGE warn m …` before `BYE stopping`. NOTES.md says that the notices of the changes that were saved come before it, README.md says that a shutdown sends them, and the author was told that this editor matched.

**What it did.** After 3.4 s, the editor got just `ERR down the broker is stopping` and `BYE stopping`. That happened in all three runs, and in one where the editor sent `WITHDRAW`. An editor who sent `CONTENTS` or `FETCH`, or was halfway through a passage's text, got the notice. The passage was confirmed as saved, so the harm is to an editor who trusts the orderly goodbye and doesn't catch up.

### For the owner to decide
Each of these was seen. Those that could hurt most come first.
1. **Editors who catch up together wait for each other, and get no notices meanwhile.** With 20,000 passages and 170 rules, one `CONTENTS` takes 2 s, but the last of 40 editors with the very same condition waited 80 s. A restart or a change to the rules has every editor ask at once. At that rate, 2,000 subscriptions would take over an hour.
2. **Catching up can take far longer than README.md's table suggests.** With no rules, where it says 0.1 s, `CONTENTS` took 28 s for 20,000 passages marked PAIRS(12), and 17 s for one-option passages in a manual for PAIRS(12). It gives no time for `FETCH`. Under 5,000 rules, fetching the 20,000 passages took 192 s, after contents that took 29 s.
3. **A dozen short rules can fill the quota of nodes.** Beside 196 small rules, the 13th rule shaped like PAIRS(12), of about 300 bytes, got `ERR full the rules would be too complex in all`. README.md allows that, but says that a rule typically counts one node for each option, and each of these counts about 8,000 for 24 options.
4. **An author who doesn't wait for replies loses most of an export.** I wrote 3,000 publishes and closed the socket, and 2 were kept. None had been confirmed. Closing only the sending side, and reading on, got all 3,000 replies.
5. **A first request that looks like HTTP gets no reply.** `SUBSCRIBE gateway HTTP/2` and `PUBLISH api HTTP/1.1` are well formed, but as a connection's first line they just close it. That's the server library's guard against web pages, and `http/2` in lower case works.
