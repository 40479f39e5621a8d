# Reviews

## 2027-01-09, at cb74fdd
One bug, which costs time and loses no data. I saw no wrong example, missed editor or panic.

### What I tried
All of it was on the built broker, over sockets, on four cores.
- About 560 drawn runs of 150 requests against truth tables of my own, with and without normal forms, at allowances from 0 to the default, with repeats and restarts.
- Six authors, who also changed rules, racing six editors who caught up. Forty kills and shutdowns during publishes.
- The limits on lines, texts, names and nesting, CR LF, text that looks like a notice, and requests that were cut off or not signed in.
- A full broker, 3,333 rules with no normal form and a restart, the largest allowance, little memory and failed writes.
- Data that was cut short, damaged, replaced in use, reached through a link, opened twice, or saved before passages were kept.

### Bug: editors who have gone hold up everyone's `CONTENTS` for minutes
**Input.** Publish `p0` to `p19999`, where `pN` has the condition `oM` and M is N mod 5,000. Add `RULE rM oM requires qM` for each M. Four times, a second apart, connect, send `SUBSCRIBE m pump` and `CONTENTS m`, and reset the connection. An editor whose client times out and tries again does the same. Ten seconds later, with one live editor subscribed to `pump`, publish `p1 pump` with a new text, and have that editor ask for `CONTENTS`.

**Right answer.** The publish gets `OK 1 matched 0 undecided`, since README.md says that subscriptions last as long as their connections. The contents take about 35 s, as they do alone, since nobody else is there.

**What it did.** The publish got `OK 5 matched 0 undecided`, and the contents took 171 s. Each abandoned request adds its whole time: after eight connections that were closed in the ordinary way, under other rules, contents that took 31 s alone took 284 s. The live editor gets no notices meanwhile. So a client that gives up after 30 s and tries again adds work faster than the broker can do it.

### For the owner to decide
Each of these was seen. Those that could hurt most come first.
1. **A repeat can change which machines a passage is for, and the editor never learns it.** This is the open question in NOTES.md. With `SUBSCRIBE all always`, publish `warn battery`, and then `warn no battery` with the same text. No notice is sent, and `CONTENTS` still says `warn 1`, so even an editor who catches up as README.md says goes on printing the warning for the wrong machines. That's hard to square with rule 2 in NOTES.md.
2. **Only reordering a long list can send a passage again,** at the default allowance. The ticket on repeats says that it isn't sent again, while rule 3 lets such lists differ in who is undecided. Add rules `r0000` onwards: `model i excludes model i+1 or … or model 99` for each i up to 98, and then the same for 10 markets. For i from 0 to 27, subscribe to the list of `model i and market (3i+1) mod 10`, and publish the list of `model 7i mod 100 and market i mod 10`. It arrives as `UNDECIDED`. Repeating it in reverse order sends `GONE`, and in the first order sends `CHANGE` with the same number, and so on each time. The author gets `OK unchanged`. It happened for 3 of 176 such pairs of lists.
3. **A data file that's cut short loses confirmed publishes, and their numbers are used again.** I published 50 passages, killed the broker, and cut state.1 halfway through its records, as a bad copy might. The broker started with 18 passages, and the next publish took number 19. The store's log said only that 4 bytes were being removed. An editor who has a passage at a reused number won't fetch its new text. A file that's empty, missing or has a flipped bit is refused.
4. **A misspelt option gives a machine that can't be built,** with no warning, as README.md says. `heated tank without export motor` is one option, so it escapes every rule about `heated tank`. `battery and/or mains` is one option too.
5. **An export no longer fills a gap that a change to the rules left.** If a rule kept a passage out of a manual and is then dropped, an editor who has never asked for `CONTENTS` gets no `RECHECK`, and gets nothing from a repeat either.
6. **An unchanged export is slow under many rules,** though it needs no matching. 20,000 identical repeats with no subscriptions took 4 s with no rules, and 159 s under 5,000. That agrees with README.md's 10 ms each.
