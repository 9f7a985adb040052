# Reviews

## 7 January 2027, at 0bf4c83
**No bug found.**

### What was tried
Other dates were tried through a scratch caller of the same code. It gave the built server's bytes for 6,000 requests.
- 20,000 random households matched a separate model of README.md's rules, to the second. They had every kind of rule, marks, both poles, the date line, extreme daylight saving and chains of rules around a clock change. On vacation, each kept to its limits, no marked period blinked, and asking again changed nothing.
- Clock times matched the time zone database for its 32 yearly rules, over ten years. The exception was Gaza, in a week of 2036 when it leaves its rule.
- At nine places from Svalbard to McMurdo, each sunrise and sunset of 2027 was within 0.02° of NOAA's formulas. The ticket's 16 short mornings in London and 35 in Sydney are all skipped.
- On real sockets: README.md's Python, datagrams of 0 to 65,507 bytes, 20,000 damaged requests, the server's own reply sent back, senders that had gone, 60 switches at once, IPv6, a flood, and a restart while busy.

### For the owner to decide
Each is as the ticket, README.md or NOTES.md says, but could hurt a user. Rules are daily, at home in London in 2027 with the UK's settings, unless it says otherwise.
1. **Skipping a rule can make the lamp blink off.** With "05:00 until 06:30", a marked "06:30 until sunrise" and "sunrise until 09:00", it's off for five seconds on 12 September. The clocks going forward can cause this too. With "12:00 until sunset", a marked "sunset until 19:35" and "19:35 until 23:00", it stays on through 27 March, but is off from 19:26:37 until 19:35 on the 28th. Should a short rule be kept when it only joins two lit periods?
2. **A marked rule can look like a timer on vacation** (NOTES.md, question 1). A marked "18:00 until 18:10", with seed 9 and a variation of 30, keeps exactly those times on 167 days of the year. Should such a period move whole?
3. **A short marked rule is also kept between rules that don't meet** (NOTES.md, question 2). With "23:00 until 00:55", a marked "00:55 until 01:30" and "02:00 until 03:00", other nights have a gap. On 28 March the marked rule lights its five minutes, though the ticket would skip it and rule 10 doesn't need it.
4. **Some rules never light, or never go off, and still get status 0.** You've settled that wording decides the ending day, and README.md's cases in Tokyo, Nome and Vardø are as it says. The divide at 03:00 does the same, and isn't among its limits. "Sunrise until 03:00" never lights in London, and in Tromsø "sunrise until 02:30" stays on from 9 May until 3 August.
5. **A smaller flood than README.md's 250 requests a second will do.** Take 165 marked rules of ten minutes, shuffled, that start 11 minutes apart (35 are repeats), and one unmarked rule for all day. That ran at about 210 a second, where README.md's slowest ran at 280. After a burst of 20,000 slow requests, another switch got no reply for three seconds.

## 7 January 2027, at 7f65fa3
**No bug found.** This review looked where the one above didn't, and that one's five questions are still open.

### What was tried
Other dates were tried on a scratch build that takes its time from the request's id, and is otherwise the same.
- **Older releases** (rules 11 and 13). Builds from before version 2 (4c5c817) and before marks (f83868d) gave today's bytes for 30,000 random requests each, with a fifth of them damaged. 5,000 of each were on the unchanged servers, and the rest at dates up to 2106.
- **A year in a switch's life.** 299 random households asked again in 64 bytes: on time, late, or at the very second of a change. Each saw just the changes that its 1,200-byte replies gave.
- **Twenty everyday rules at the time zone database's 418 places,** through 2027, with clock changes on Europe's or Sydney's dates. None was refused, and no late sunset lit the night. The longest periods were all in the far north or south.
- **Two or three marked rules in a row** across the clocks' jump, which README.md says is only tested. No gap opened in 26,126 chains, with every saving from 1 to 120 minutes.
- **Ten years of vacation** with nine seeds, such as 0, 1, 2 and the largest. The moves filled their range, and had no correlation from day to day or from seed to seed.
- **Faults.** Combinations of up to seven were named in NOTES.md's order. A request of 20 rules was refused wherever it was cut short.
- **The built server.** It outlasted 30-second floods of slow, ordinary, refused, junk, empty and oversized datagrams, in under 4 MB, and stopped at once on SIGTERM during each kind. It also met 100,000 senders, a repeat, a 35-second pause, closed output, a second server on its port, and bad options.

Not tried: listening on every address, since a review's servers stay on the loopback one.

### For the owner to decide
Each is as README.md says, but could hurt a user. Rules are daily, at home in London in 2027 with the UK's settings, unless it says otherwise.
1. **A schedule can run out with the light on.** Ask for "half an hour before sunset until 23:00" in 64 bytes, at 20:00 on 6 January. The last change is to on, at 15:43 on the 10th. README.md says to keep following the last schedule, and not what to do when it ends, so a switch that has lost its network stays on day and night. Should it go off when its schedule ends, or repeat its last day?
2. **Marks don't stop the lamp blinking off, even when nothing is skipped.** With "07:00 until 17:00" and "sunset until 23:00", both marked, it's off for 25 seconds on 7 February, and for under ten minutes on five more evenings. That wears the relay as a short period does. Should a household be able to close short gaps too?
3. **The clocks going back can add an hour to a short rule, and defeat its mark.** In Sydney with its own settings, "02:55 until 03:00" lights for 65 minutes on 4 April. Marked, it's skipped on the other nights, and still lights those 65 minutes. Should a marked rule that's short by the clock always be skipped?
4. **A server with a wrong clock still gives status 0.** With the scratch build at the start of 1970, as after a boot with no clock, the rule in 1 comes on 15 hours 32 minutes after the request, whatever the real time. The switch isn't told to ask again for a day. Should the server stay silent when its clock is before its release, so that switches keep their last schedule?
