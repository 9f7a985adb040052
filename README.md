# Dusk Schedule for Switches

This is a UDP server that lets a cheap wall switch follow the seasons without doing any astronomy. The switch sends its location, its clock settings and its rules, such as "on from half an hour before sunset until eleven". The server replies with the light's present state, a list of exact times at which to switch, and a time to ask again. So the switch needs no calendar. It sends the same request all year, and only has to count seconds.

A household can also have a rule skipped on the days when it would only blink, and have its times varied while it's on vacation.

## Running the server
Build it, and give it an address to listen on:

    stet build
    tmp/main --listen 127.0.0.1:7878

It prints `listening on 127.0.0.1:7878`, and saves nothing.

## Asking for a schedule
While the server is running, run this with `python3`. It plays a switch in London with the rule above.

```python
import socket, struct, time

request = struct.pack(">4sIBBhiiIB", b"DSKQ", 42, 2, 1, 0, 51_507_400, -127_800, 0, 0)  # London
request += struct.pack(">BBBBhBBBh", 60, 3, 5, 6, 60, 10, 5, 6, 120)  # The UK's daylight saving
request += struct.pack(">BBhBh", 0x7F, 2, -30, 0, 23 * 60)  # The rule, for every day
switch = socket.socket(socket.AF_INET, socket.SOCK_DGRAM)
switch.settimeout(2)
switch.sendto(request.ljust(64, b"\0"), ("127.0.0.1", 7878))
reply = switch.recv(64)

now, ask_again, covered, state = struct.unpack_from(">qIIB", reply, 12)
print("on" if state else "off", "now; ask again in", ask_again, "s")
for (change,) in struct.iter_unpack(">I", reply[29:]):
    when = time.gmtime(now + (change & 0xFFFFFF))
    print(time.strftime("%a %H:%M:%S UTC", when), "on" if change >> 24 else "off")
when = time.gmtime(now + covered)
print(time.strftime("%a %H:%M:%S UTC", when), "off, if no new schedule has come")
```

What it prints depends on when you run it. At 20:00 UTC on Wednesday 6 January 2027, it's this:

```text
on now; ask again in 86400 s
Wed 23:00:00 UTC off
Thu 15:38:59 UTC on
Thu 23:00:00 UTC off
Fri 15:40:18 UTC on
Fri 23:00:00 UTC off
Sat 15:41:39 UTC on
Sat 23:00:00 UTC off
Sun 15:43:02 UTC on
Sun 23:00:00 UTC off, if no new schedule has come
```

The light comes on a little later each day, as the sunset does. This 64-byte request has room for eight changes, and a larger one gets more.

## Keeping the server running
Keep the server's clock right, since every schedule starts from it. A clock that's before 1 January 2025 at 00:00 UTC can't have been set, so the server then replies to nothing, and switches keep their last schedule. It says so on standard error if it starts that way. It answers as soon as its clock reaches that time, with no restart.

The server stops on SIGTERM, and exits with code 0. It exits with 2 if `--listen` is missing or isn't an address, and with 1 for any other failure, such as a port that's in use.

## The protocol
Numbers are big-endian. A **request** is one datagram of 64 to 1,200 bytes. A reply is never larger than its request, so pad the request with zeros to the size of the switch's buffer: 64 bytes make room for 8 changes, and every 4 more for another.

| Byte | Type | Request field |
|-|-|-|
| 0 | 4 bytes | `DSKQ` |
| 4 | u32 | An id, which the reply repeats. Use a new random one each time, and ignore other replies |
| 8 | u8 | The version, 2 |
| 9 | u8 | The number of rules. Up to 166 fit |
| 10 | i16 | The standard (winter) offset: minutes that the household's clocks are ahead of UTC, from -720 to 840 |
| 12 | i32 | Latitude, in millionths of a degree north |
| 16 | i32 | Longitude, in millionths of a degree east |
| 20 | u32 | The vacation seed. Keep it the same, and different from the neighbors' |
| 24 | u8 | Minutes by which a vacation may move each change, either way. 0 at home |
| 25 | u8 | The saving: minutes that the clocks go forward, from 0 to 120 |
| 26 | 5 bytes | When they go forward |
| 31 | 5 bytes | When they go back |
| 36 | 7 bytes each | The rules, and then zeros |

Each **when** is:
- a u8 month, from 1 to 12
- a u8 week: 1 to 4 for the month's first to fourth such weekday, or 5 for its last
- a u8 weekday, from 0 for Monday to 6 for Sunday
- an i16 of minutes after the midnight that begins that date, from -1440 to 4320, as the clocks read just before they change.

Both repeat every year of the Gregorian calendar, and either may come first in the year. If the clocks never change, send a saving of 0 and ten zeros.

| Place | Offset | Saving | Forward | Back |
|-|-|-|-|-|
| The UK | 0 | 60 | 3, 5, 6, 60 | 10, 5, 6, 120 |
| Central Europe | 60 | 60 | 3, 5, 6, 120 | 10, 5, 6, 180 |
| New York | -300 | 60 | 3, 2, 6, 120 | 11, 1, 6, 120 |
| Sydney | 600 | 60 | 10, 1, 6, 120 | 4, 1, 6, 180 |

**Version 1** has no daylight saving, and a marked rule gets status 6. Its rules begin at byte 25, and up to 167 fit. Otherwise it gets the same schedule as version 2 with a saving of 0.

A **rule** is a u8 of the weekdays to which it applies (Monday is 0x01 and Sunday 0x40), a start and an end. Each of those is a u8 kind and an i16 of minutes. Kind 0 is the clock, from 0 to 1439 after midnight. Kind 1 is sunrise and kind 2 is sunset, from -720 before to 720 after.

Adding 0x80 to the weekdays **marks** the rule "skip it when it's short". So 0xFF is a marked rule for every day, and 0xA0 is one for Saturdays. The mark isn't a weekday, so a rule with 0x80 alone does nothing.

| Byte | Type | Reply field |
|-|-|-|
| 0 | 4 bytes | `DSKR` |
| 4 | u32 | The request's id |
| 8 | u8 | The version: 2 if the request's is, and otherwise 1 |
| 9 | u8 | The status. Unless it's 0, the reply ends here |
| 10 | u16 | The number of changes |
| 12 | i64 | The server's Unix time. The seconds below count from it |
| 20 | u32 | Seconds until the switch should ask again, which is a day at most |
| 24 | u32 | Seconds that this schedule covers, which is 180 days (15,552,000) at most |
| 28 | u8 | The present state: 1 for on, 0 for off |
| 29 | 4 bytes each | The changes: a u8 of the new state, and a u24 of seconds |

The status is 1 for any version but 1 or 2, 2 for a request under 64 bytes, 3 if the number of rules doesn't match the bytes, 4 for a bad offset, 5 for a bad location, 6 for a bad rule, 7 for a distant clock and 8 for bad daylight saving. A datagram that's under 10 bytes, is over 1,200 or doesn't begin with `DSKQ` gets no reply. Nor does any other while the server's clock is before 2025.

A request gets status 7 when it has no other fault, and both of these are true:
- Some rule with at least one weekday has a clock time at one end, and sunrise or sunset at the other.
- The standard or the summer clock is more than 240 minutes from mean solar time, which is four minutes ahead of UTC for each degree east. That's measured without rounding, the shorter way around a 24-hour dial. Both clocks count in every season, so settings that are accepted in winter aren't refused in summer.

Status 8 is for a saving of 0 with any of its ten bytes set. With any other saving, it's for one of these:
- The saving, or a field of either change, is out of range.
- The two months are the same or neighbors, as December and January are.
- The offset plus the saving is over 840.

If no reply comes, keep following the last schedule, and retry at growing intervals. **When the seconds that it covers have passed and no new schedule has come, go off,** and keep retrying. Its last change may have been to on. A larger request lasts through a longer outage: one daily rule is covered for four days in 64 bytes, and for 146 in 1,200.

Ask at once when the rules or the settings change.

## What rules mean
The light is on whenever any rule has it on. A rule applies to each date that has one of its weekdays, and takes its start and its end from that date. But these take their end from the next date:

| From | Until |
|-|-|
| a clock time | the same or an earlier clock time |
| a clock time of 12:00 or later | sunrise |
| sunrise | a clock time before 03:00 |
| sunset | a clock time before noon, both by the standard clock and by mean solar time |
| sunset | sunrise |

A date's sunrise and sunset are those on either side of its solar noon. Either one, or a shift from it, can fall across midnight, and it still belongs to that date. So in a northern summer, Monday's "an hour before sunrise until 08:00" can start late on Sunday.

If the sun puts a rule's start after its end, the rule does nothing that day. When the sun doesn't rise, sunrise and sunset are both at solar noon. When it doesn't set, both are at solar midnight.

With daylight saving:
- A clock time on a date is the first moment at which the household's clocks show that date and time, or a later one. So a skipped time is the moment of the jump, and a repeated time is its first occurrence. A period that's left with no length does nothing.
- Sunrise, sunset and shifts from them don't move.
- The standard offset decides, all year, which date has which sunrise and sunset, and whether a rule ends on the next date.
- Periods are merged, and varied for a vacation, after that. Their lengths are in elapsed seconds.
- A schedule runs straight through any clock changes, and lists nothing extra for them.

Send the household's local offset. With a clock from a distant time zone, a rule that mixes the clock and the sun might never light, or never go off, so it's refused with status 7. That holds at every latitude, so a polar station that keeps a distant zone's time has to send its rules in a nearer one's.

## Skipping a rule when it's short
In London, "06:30 until sunrise" lights for five seconds on 12 September 2027, and for under ten minutes on 15 other mornings that year. Marked, it's `ff 00 01 86 01 00 00`, and leaves those mornings dark. So that September it first lights on the 19th, for 11 minutes.

- On a date when a marked rule would be on for less than 600 seconds, it's skipped: it never switches the lamp on or off, and takes no room in the reply. Otherwise it lights as it would without the mark.
- That goes for every kind of start and end. The length is the whole period's, in elapsed seconds, even if it runs past midnight or began before the request.
- Each marked rule is measured alone, whatever other rules touch or overlap it.
- **Skipping doesn't make the lamp blink off.** Take a gap between two periods that aren't skipped. If it lasts under 1,200 elapsed seconds, and skipped periods cover all of it, they **bridge** it, and the lamp stays on. So between "05:00 until 06:30" and "sunrise until 09:00", the rule above keeps the lamp on for its five seconds. That goes for every kind of start and end, on any date. Any other gap stays as it is, and a skipped period lights nothing else.

## Vacations
A vacation moves each change a little, so that an empty house doesn't look as if it's on a timer. To start one, send a variation of 1 to 255 minutes, and a seed. To end it, send a variation of 0.

Take "18:00 until 19:30" in London, with a seed of 9 and a variation of 30. On 6 January 2027 the light is on from 18:07:01 until 19:21:20, and on the next day from 17:30:55 until 19:31:26.

- Each change moves earlier or later by no more than the variation. None is added, dropped or swapped with another.
- The same settings and seed always give the same times, so asking again changes nothing. Another seed gives other times.
- Periods that touch or overlap, or whose gap is bridged, are varied as one. So no gap opens between them.
- Short periods and gaps move less. A change moves at most a third of the way into the period or gap beside it, and each end of a lit period moves outward by at most a third of that period's length. Thirds are rounded down to a second, and changes spread over all that these limits allow. So half an hour of light lasts from 10 to 50 minutes, however large the variation.
- A vacation never changes what's skipped. If it would leave a lit period under ten minutes, and a marked rule that isn't skipped lights any of that period, then the period is **held** to its times from home. Every other change moves as it would without the mark.

## Limits
- **A rule's wording decides the day on which it ends,** and never where the sun is that day. Near the divide at noon, that can surprise: in Tokyo "sunset until 11:45" never lights, and in Nome "12:00 until sunrise" stays on day and night around midwinter. So can the divide at 03:00: "sunrise until 03:00" never lights in London.
- **Rules that nearly meet leave their short gap,** marked or not. With "07:00 until 17:00" and "sunset until 23:00", London's lamp is off for 25 seconds on 7 February 2027.
- **When the clocks go back, a period between clock times that spans the change is longer by the saving,** so a short marked rule can light. In London, a marked "01:55 until 02:00" lights for 65 minutes that night.
- **Skipped periods in a row can leave a gap of twenty minutes or more,** and a clock change can bring them to that. Take marked rules from 00:40 until 00:49, 00:49 until 00:55 and 00:55 until 01:30, with light before and after. London's lamp stays on, except on the night when the clocks go forward, and all three are skipped.
- **The polar stand-ins count as a sunrise and a sunset.** So "sunset until 02:00" lights two hours of Vardø's midnight sun.
- **A switch needs new settings if the law changes.** The server knows no time zones, and follows the dates that it's sent.
- **Clocks that follow no such yearly rule, like Morocco's, aren't covered.** There, and in version 1, one offset holds for a whole reply. After the clocks change, a switch's clock times are out until it asks again with its new offset.
- **A server's clock that's wrong, but in 2025 or later, isn't noticed.** Switches get status 0, and follow a schedule for the wrong time.
- **Nothing is signed or encrypted.** Someone on the path can read a home's location, see that it's in vacation mode, and forge a reply.
- **Floods are for the network to prevent.** There's no quota, so a sender that's faster than the server crowds out the rest until it stops. That takes about 160 of the slowest requests a second. Switches keep their last schedule meanwhile.

## What's proved, and what's tested
In short, it's proved that from 2025 on, a valid request gets a schedule that follows its rules, by the calculated sun and within any vacation's limits. The changes alternate, a late sunset never leaves the light on all night, asking again changes nothing, and no reply is larger than its request. One bound on the sun's formulas is checked on every call instead. It's only tested that the calculated sun agrees with a second formula and a few remembered times, that a vacation's times look random, and that the server receives datagrams, starts and stops as it should.

### Proved
These are proved, from a request's bytes to its reply's, for any time within 18,000 years of 1970. The proofs take the formulas for the sun's position, solar noon and solar midnight as given. They also trust the server's clock, and show that a reply is handed to the network, not that it arrives.

**Replies**
- While the server's clock is before 2025, it sends no reply.
- From then on, every request is answered. A valid one gets its household's schedule for the server's present time. Any other gets a status that names a fault it has, and status 7 comes exactly as described above.
- Every field is read, and every byte written, as the tables above say.
- A datagram gets at most one reply, which goes to its sender and is no larger than it was. One that isn't a request gets none.
- Working out a reply always ends, and can't fail except at the one check below.

**Schedules**
- Changes strictly alternate from the present state, in time order.
- A schedule runs up to the first change that doesn't fit, or for 180 days if that's sooner. It lists every change before its end, and not one at that very second.
- The time to ask again is halfway through the schedule, or in a day if that's sooner. It's always in the future, and before the schedule runs out.
- Asking again changes nothing. Where two schedules for the same settings overlap, they agree, on vacation too.

**Rules**
- At home, a switch that obeys its schedule is on exactly when one of its rules says so, as "What rules mean" and "Skipping a rule when it's short" describe.
- A rule from sunset until a clock time leaves the light off from its ending time until its next start, however late the sun sets. Only another rule can light it in between. On vacation, it can go off later and come on earlier, by up to the variation.
- Each date has a sunrise and a sunset. Each is a second at which the calculated sun crosses the horizon. If the sun is down at solar noon, or up at solar midnight, that time stands in.

**Daylight saving**
- A clock time on a date is the first moment at which the household's clocks show it, or anything later.
- Daylight saving doesn't move the sun's times, or change the dates on which a rule starts and ends.
- A rule never lights twice for one date.
- If one rule ends at the clock time at which another starts, they still meet when the clocks change, unless one of them is marked and skipped.

**Marked rules**
- A marked rule is skipped on just the dates when it would last under ten minutes. Skipped periods bridge just the gaps described above.
- At home, marks never open a gap of under twenty minutes in light that would be unbroken without them.
- A skipped period never switches the lamp on or off. Each change comes from the start or the end of a period that isn't skipped.
- When a marked rule lights and isn't skipped, the lamp is on for ten minutes or more, on vacation too.
- With no marked rule, nothing is skipped, and a vacation holds no period to its times from home.

**Vacations**
- The changes are exactly those that the rules want, each moved by no more than the variation. None is added, dropped or swapped, though one can move into or out of the time that a schedule covers.
- Each lit period, and each gap, keeps at least a third of its length.
- Each end of a lit period moves by at most a third of the period's length, so it's never more than five thirds as long as the rules asked. Rules that touch or overlap, or whose gap is bridged, count as one period.

### Checked on every call
The server checks that the calculated solar noon and midnight are within 30 minutes of 12:00 and 00:00 by mean solar time. If they weren't, that request would get no reply. It depends only on the time, and a test that samples the whole range finds them within 20.

### Only tested
- The calculated sun agrees with two rough references, but no test compares it with an almanac or an observation. Its times are within a minute of five pairs of solstice times that were written from memory. They're also within a minute of a second formula's, at sampled places and dates up to 60° from the equator until 2100. Beyond 60°, its height agrees with that formula's to 0.05° through 2027, or 0.25° at the poles themselves. That can be a large error in time on days when the sun barely crosses the horizon.
- A vacation does move changes, spreads them over all that its limits allow, and differs from seed to seed.
- Schedules stay the same from one release to the next, in both versions. Samples of the sun's times, a vacation's moves and whole schedules are compared with recorded ones.
- The months have their real lengths. They agree with Stet's own calendar for the years 0 to 9999.
- The Python above prints what's shown, makes each change, and goes off when its schedule runs out.
- A request with several faults is told of them in a fixed order.
- The server receives datagrams, serves many switches at once and outlasts a network error. It writes the line about an unset clock, and exits with the codes above.

## The code
The code is in src/. main.stet has the socket, and wire.stet reads and writes the bytes. planner.stet works out a schedule, using these modules in turn:

1. sun finds each sunrise and sunset.
2. clocks finds when daylight saving starts and ends, on gregorian's dates.
3. calendar puts those together for each date.
4. rules gives each rule's period on each date, and decides which are skipped.
5. periods merges them, and bridges gaps.
6. vacation moves the changes.
7. schedule lists as many as fit.

Two files only define what's claimed. protocol.stet has the tables of bytes, and promises.stet has what a household's light should do, with its lemmas in src/proofs/.

To check everything, run `stet prove --thorough` and then `stet test --thorough --scripts`, which needs `python3`. Of those scripts, test/run.stet tries the built server, and test/readme_switch.py tries the Python above.

Each subject's tests are in one file of src/:

| Subject | File |
|-|-|
| The real main, on a simulated network and clock | main.tests |
| A request's fields, and why one is refused | wire.tests |
| What rules light | rules.tests |
| Daylight saving | clocks.tests |
| Marked rules, including across clock changes and on vacation | marks.tests |
| Vacations | vacation.tests |
| How much a schedule covers | schedule.tests |
| Random households, compared with the model in slow_model.tests | planner.tests |

The other modules' tests are beside them. fixtures.tests has the places, times and rules that tests share, and client.tests builds requests and reads replies.

## Speed
The server uses one core and 2 to 7 MB. A request's work grows with the days that its schedule covers. These are replies a second, measured over the loopback address with about eight requests waiting. They depend on the machine, and vary by a fifth from run to run:

| Request | Version 1 | Version 2, with daylight saving |
|-|-|-|
| One daily rule in 64 bytes, which covers four days | about 6,000 | about 6,000 |
| One daily rule in 1,200 bytes, which covers 146 days | about 450 | about 450 |
| As many overlapping sun rules as fit, in no order, which keep the light on for all 180 days | about 280 | about 280 |
| The same, with every rule marked | | about 220 |
| 165 marked rules of ten minutes, in no order, that start 11 minutes apart, and an unmarked one for all day | | about 190 |
| The slowest found: 83 marked rules, and 83 skipped ones that bridge their gaps for all 180 days | | about 160 |
