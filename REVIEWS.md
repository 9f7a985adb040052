# Reviews

## 7 January 2027, at 0bf4c83
**No bug found.**

### What was tried
Other dates were tried through a scratch caller of the same code. It gave the built server's bytes for 6,000 requests.
- 20,000 random households matched a separate model of README.md's rules, to the second. They had every kind of rule, marks, both poles, the date line, extreme daylight saving and chains of rules around a clock change. On vacation, each kept to its limits, no marked period blinked, and asking again changed nothing.
- Clock times matched the time zone database for its 32 yearly rules, over ten years. The exception was Gaza, in a week of 2036 when it leaves its rule.
- At nine places from Svalbard to McMurdo, each sunrise and sunset of 2027 was within 0.02° of NOAA's formulas. The ticket's 16 short mornings in London and 35 in Sydney are all skipped.
- On real sockets: README.md's Python, datagrams of 0 to 65,507 bytes, 20,000 damaged requests, the server's own reply sent back, senders that had gone, 60 switches at once, IPv6, a flood, and a restart while busy.

### For the owner to decide
Each is as the ticket, README.md or NOTES.md says, but could hurt a user. Rules are daily, at home in London in 2027 with the UK's settings, unless it says otherwise.
1. **Skipping a rule can make the lamp blink off.** With "05:00 until 06:30", a marked "06:30 until sunrise" and "sunrise until 09:00", it's off for five seconds on 12 September. The clocks going forward can cause this too. With "12:00 until sunset", a marked "sunset until 19:35" and "19:35 until 23:00", it stays on through 27 March, but is off from 19:26:37 until 19:35 on the 28th. Should a short rule be kept when it only joins two lit periods?
2. **A marked rule can look like a timer on vacation** (NOTES.md, question 1). A marked "18:00 until 18:10", with seed 9 and a variation of 30, keeps exactly those times on 167 days of the year. Should such a period move whole?
3. **A short marked rule is also kept between rules that don't meet** (NOTES.md, question 2). With "23:00 until 00:55", a marked "00:55 until 01:30" and "02:00 until 03:00", other nights have a gap. On 28 March the marked rule lights its five minutes, though the ticket would skip it and rule 10 doesn't need it.
4. **Some rules never light, or never go off, and still get status 0.** You've settled that wording decides the ending day, and README.md's cases in Tokyo, Nome and Vardø are as it says. The divide at 03:00 does the same, and isn't among its limits. "Sunrise until 03:00" never lights in London, and in Tromsø "sunrise until 02:30" stays on from 9 May until 3 August.
5. **A smaller flood than README.md's 250 requests a second will do.** Take 165 marked rules of ten minutes, shuffled, that start 11 minutes apart (35 are repeats), and one unmarked rule for all day. That ran at about 210 a second, where README.md's slowest ran at 280. After a burst of 20,000 slow requests, another switch got no reply for three seconds.
