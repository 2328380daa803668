# Reviews

Bugs 1 and 2 of each review below have been fixed, and an exception no longer passes to the next
edition. The owner has settled the other questions as the page behaves. Bug 3 of the first review, and
bugs 3 and 4 of the second, are still as they're described.

## 9 January 2027, at 3cb7b4b

Three bugs, all in what the page tells her. No wrong premiere on a prepared entry, wrong total or
panic was found.

### What was tried

All of it was in Chromium, on the page as `stet run` serves it.

- 300 generated packs on 29 February 2028, with films from five countries, tied dates, promises and
  exceptions. Their conflicts, declared premieres and fee totals matched a model written from README.md,
  and so did 226 moves to a next edition.
- Double clicks on Remove, Record an exception and Enter the next edition. Each acted once.
- Dates typed a key at a time, a two-digit year, fees and audiences in English and German notation,
  and odd text in the calendar file.
- A backup that was empty, cut short or doubled. Replacing the pack and restoring it twice, and undoing
  all that. A damaged save, full storage, and two tabs changing one record.
- A page left open over midnight, a phone's width, and print.
- 200 ticked festivals with 5,054 conflicts. No screen took more than 1.5 s.

### Bugs, worst first

The first two start from the example, first opened on 9 January 2027.

**1. A screening gets the all clear, though it makes a sent declaration untrue.**

- *Input.* Under Entries, mark Premio Bora as sent, and leave "What you told them" at International
  premiere, which is true. (The showcase rules Bora out, so she'd be asking it for an exception.) Under
  Film, add a confirmed private screening, "Rome preview", in Italy on 1 March 2027, for 90 people.
- *Right answer.* The preview says that this costs every premiere that's left at Premio Bora, and that
  it's in conflict with Bora's rule. README.md says that the forms "show which premieres a change would
  cost before you save it, and the conflicts that it leaves that record in".
- *What it did.* It showed a green tick, and "This rules out none of your chosen festivals, and takes
  away none of your claims." Once that was saved, Season had a new live conflict, "Rome preview rules
  out Premio Bora", and a new reminder: "Premio Bora was offered the international premiere, but it
  counts Rome preview as earlier. Tell them that you can claim no premiere." Opening the same screening
  again, unchanged, does show the conflict, though still not the lost premieres.

**2. An entry's form tells her to retract a world premiere that's true.**

- *Input.* Add a confirmed public screening, "Cinema night", in Ireland on 25 May 2027, which is during
  Lanterne d’Or (19–27 May). Under Entries, update Lanterne d’Or to Confirmed, leave "What you told them"
  at World premiere, and give 20 May 2027 as the day of the screening.
- *Right answer.* No correction. 25 May is after 20 May, so the world premiere stands.
- *What it did.* With 20 May filled in, the form still warned: "Lanterne d’Or was offered the world
  premiere, but it counts Cinema night as earlier. Tell them that you can claim the international
  premiere." Lanterne requires the world premiere, so doing that could cost her the place. Once it was
  saved, the entry declared the world premiere, and no correction was due. It's wrong the other way too:
  reopen the form and change the day to 26 May, and that warning doesn't come, though the preview below
  it does show the conflict.

**3. Season says that nothing rules out a chosen festival, under a chart that shows one ruled out.**

- *Input.* Press Start with my film, and give it a title, 12 minutes, and completion on 1 December 2026.
  Add a confirmed open online release on 5 January 2027. Tick First Reel, and Ten Below, whose limit is
  10 minutes.
- *Right answer.* The screens agree. Either Ten Below is ruled out, and its conflict is listed, or it's
  not eligible, and its card says that the film is too long.
- *What it did.* The chart said "Ruled out", and the card "Open online release rules out Ten Below". Yet
  Conflicts said "No screening, past or possible, rules out a festival that you’ve chosen", and had no
  letter or exception to offer. Nothing said that the film is too long, so the one reason that she's
  given is one whose exception wouldn't get her in.

### For the owner to decide

Each of these was seen, looks deliberate, and could hurt her.

1. **A real yes can cost more than the page foretold.** Mark Copper Sky as invited, with the world
   premiere that its entry declares. The table, the switch and Dates say that a yes gives up only Release
   on my channel. Confirming makes that declaration a promise, and Harbour Light, First Reel, Lanterne
   d’Or and Long Night Shorts all become "Must be turned down". She first hears of it in the form where
   she records the yes. Should the forecast use what she told the festival?
2. **Last year's exception is asserted to next year's festival.** Have Harbour Light overlook a public
   screening in Ireland, mark it as not selected, and enter its next edition. That edition isn't ruled
   out, €12.00 is due, and its entry tells the festival "you have made an exception for it". The only
   caution is a message that lasts 15 seconds. The guessed dates aren't marked after that either.
3. **A screening that has taken place can be erased with no warning.** Confirm Harbour Light, and on
   25 April 2027, after it has closed, change it to "Withdrawn or declined". The form shows no preview,
   and the world premiere is on offer again at Lanterne d’Or.
4. **A promise that has become untrue guards nothing.** Confirm Copper Sky, and then Harbour Light. She's
   told to offer Copper Sky the international premiere instead. Until she records that, First Reel and
   Long Night Shorts aren't held back, though either would use it up.
5. **A longer cut drops an entry that she may have sent.** On 20 March 2027 the page asks whether she sent
   the film to Long Night Shorts. Change the length to 26 minutes, and the question goes unanswered,
   since that festival is no longer pending.
6. **Undo doesn't always last until a reload,** as README.md says it does. Remove Ironworks, and type one
   letter of the director's name in another tab. Undo is then off in the first tab, while its message
   still says "Undo brings it back".
7. **Editing a sent festival in two tabs makes a rival of it.** Saving both forms for Lanterne d’Or
   leaves a second one, ticked and unsent, and "Lanterne d’Or would rule out Lanterne d’Or".
8. **Three limits that README.md names are as it says.** An earlier edition's fee has no way to be
   corrected. A length that's typed just before a reload is lost. Renaming the film changes every id in
   the calendar file, so a second import would double every event.

## 9 January 2027, second review, at c82a176

Four more bugs. The code is the same as in the review above, whose findings aren't repeated here.

### What was tried

All of it was in Chromium, on the site that `stet release` builds, served from a subfolder. Apart from
what's listed below, nothing went wrong.

- Entries left unanswered until their festivals had closed, and entries with two things against them.
- Typing over a saved date, clearing one, and days that don't exist. Audiences, fees and limits such as
  "80-120", "€20" and "25%", which the forms refuse.
- Coming back to the page with Back, or waking a frozen tab, after another tab had saved, and then
  Undo. Storage that's blocked altogether.
- A last deadline in time zones from UTC−11 to UTC+14, and Arabic, Persian and Thai locales.
- A backup without exceptions or earlier fees, as older ones are, and with a byte order mark.
- Sorting both tables, and printing in dark mode.
- Typing in the forms with 200 ticked festivals, which took about 0.1 s a key, and scrolling the tables.

### Bugs, worst first

Each starts from the example, first opened on 9 January 2027. All but the last press Keep this pack.

**1. An overdue answer isn't asked about once the entry is in trouble. She's told to withdraw instead,
even after the festival has closed.**

- *Input.* Untick First Reel and Long Night Shorts. On 9 March, mark Harbour Light as invited, and never
  record the answer. On 31 March, confirm Lanterne d’Or. Come back on 20 April, two days after Harbour
  Light has closed.
- *Right answer.* The page still asks whether she said yes to Harbour Light, since the film may have
  screened there. README.md says that an overdue answer "stays a possibility, and the page asks you what
  happened".
- *What it did.* It asked until Lanterne was confirmed, and after that no screen did. The only reminder
  was "Withdraw from Harbour Light, or ask Lanterne d’Or for an exception". Marking it as withdrawn
  brought no warning, and Lanterne's world premiere was then "Safe", and declared with no caveat. If the
  film did screen in Cork, that's a false claim. An invitation that's ruled out isn't asked about either:
  mark Premio Bora as invited, and come back on 1 September.

**2. Correcting the completion date can save a date that she never gave, and put it on every entry.**

- *Input.* Under Film, click the month of the completion date, 10/31/2026, in a browser that puts the
  month first. Type 03 15 27, and go on to Festivals.
- *Right answer.* Either the date is 15 March 2027, or it stays as it was and the page says why, as it
  does for a length that it refuses.
- *What it did.* It saved 15 March **2026**, and the entries gave that date. The field had a red border
  while she typed, but there was no message, then or later. Paper Crane Week, Cortos del Faro and
  Harmattan Shorts became "Not eligible", as the film was now too old, and Paper Crane lost its fee and
  its entry. First Reel was still to be sent by 21 January, before the film would be finished. A day that
  doesn't exist does the same: 11 31 2026 saved 3 November, and 02 29 2027 saved 2 February 2026.

**3. A confirmed festival's card says that it conflicts with nothing, while an open invitation would
break the promise to it.**

- *Input.* Remove Release on my channel, and untick First Reel and Long Night Shorts. Add a confirmed
  public screening in Ireland on 5 January 2027, which rules out Lanterne d’Or. Confirm Copper Sky, with
  the international premiere, and mark Lanterne as invited.
- *Right answer.* Copper Sky's card names Lanterne. By README.md, an entry that's ruled out "goes on
  putting other premieres at risk", and rule 9 puts it in conflict with Copper Sky.
- *What it did.* The card said "It conflicts with nothing that’s still in your plans". Yet Season listed
  a live conflict, "Lanterne d’Or would break your agreement with Copper Sky". The reminder said to "ask
  Lanterne d’Or for an exception", and neither it nor "Answer Lanterne d’Or" in Dates mentioned Copper
  Sky, whose exception she'd need as well.

**4. On a first visit, a form that's open over midnight adds a copy in place of the edit.**

- *Input.* At 23:59, with nothing saved yet and no other tab, edit Lanterne d’Or and change its city to
  Paris. Save at 00:01.
- *Right answer.* One Lanterne d’Or, in Paris, and still sent.
- *What it did.* It left two. The sent one was still in Lyon, and now opened a day later, on 20 May. The
  one in Paris was ticked and not sent.

### For the owner to decide

Each of these was seen, looks deliberate, and could hurt her.

1. **Marking an entry late can hide a correction.** On 9 January, Copper Sky's entry declares the world
   premiere. Say she sends it, doesn't mark it, and confirms Harbour Light in March. When she marks it on
   24 April, "What you told them" is filled in with the international premiere. Unless she changes that,
   she's never told to correct what she sent. Should a late form make her choose?
2. **A new film drops the festivals that she added.** The question says that "the film, its screenings
   and its entries" will be replaced, and doesn't mention festivals. Those that she typed in go too.
3. **A film can be finished after its own screening.** Confirm Harbour Light, on 13–18 April, and move
   the completion date to 1 June. Nothing warns her, and its entry is still prepared.
4. **Dates may not give the last deadline.** For a festival with three, it lists the first and mentions
   the second. The third appears only once the first has passed.
5. **Undo keeps 100 steps,** though README.md says that it lasts until a reload. A screening that was
   removed before 101 ticks and unticks couldn't be brought back.
