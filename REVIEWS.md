# Reviews

## 9 January 2027, at 3cb7b4b

Three bugs, all in what the page tells her. No wrong premiere on a prepared entry, wrong total or
panic was found.

### What was tried

All of it was in Chromium, on the page as `stet run` serves it.

- 300 generated packs on 29 February 2028, with films from five countries, tied dates, promises and
  exceptions. Their conflicts, declared premieres and fee totals matched a model written from README.md,
  and so did 226 moves to a next edition.
- Double clicks on Remove, Record an exception and Enter the next edition. Each acted once.
- Dates typed a key at a time, a two-digit year, fees and audiences in English and German notation,
  and odd text in the calendar file.
- A backup that was empty, cut short or doubled. Replacing the pack and restoring it twice, and undoing
  all that. A damaged save, full storage, and two tabs changing one record.
- A page left open over midnight, a phone's width, and print.
- 200 ticked festivals with 5,054 conflicts. No screen took more than 1.5 s.

### Bugs, worst first

The first two start from the example, first opened on 9 January 2027.

**1. A screening gets the all clear, though it makes a sent declaration untrue.**

- *Input.* Under Entries, mark Premio Bora as sent, and leave "What you told them" at International
  premiere, which is true. (The showcase rules Bora out, so she'd be asking it for an exception.) Under
  Film, add a confirmed private screening, "Rome preview", in Italy on 1 March 2027, for 90 people.
- *Right answer.* The preview says that this costs every premiere that's left at Premio Bora, and that
  it's in conflict with Bora's rule. README.md says that the forms "show which premieres a change would
  cost before you save it, and the conflicts that it leaves that record in".
- *What it did.* It showed a green tick, and "This rules out none of your chosen festivals, and takes
  away none of your claims." Once that was saved, Season had a new live conflict, "Rome preview rules
  out Premio Bora", and a new reminder: "Premio Bora was offered the international premiere, but it
  counts Rome preview as earlier. Tell them that you can claim no premiere." Opening the same screening
  again, unchanged, does show the conflict, though still not the lost premieres.

**2. An entry's form tells her to retract a world premiere that's true.**

- *Input.* Add a confirmed public screening, "Cinema night", in Ireland on 25 May 2027, which is during
  Lanterne d’Or (19–27 May). Under Entries, update Lanterne d’Or to Confirmed, leave "What you told them"
  at World premiere, and give 20 May 2027 as the day of the screening.
- *Right answer.* No correction. 25 May is after 20 May, so the world premiere stands.
- *What it did.* With 20 May filled in, the form still warned: "Lanterne d’Or was offered the world
  premiere, but it counts Cinema night as earlier. Tell them that you can claim the international
  premiere." Lanterne requires the world premiere, so doing that could cost her the place. Once it was
  saved, the entry declared the world premiere, and no correction was due. It's wrong the other way too:
  reopen the form and change the day to 26 May, and that warning doesn't come, though the preview below
  it does show the conflict.

**3. Season says that nothing rules out a chosen festival, under a chart that shows one ruled out.**

- *Input.* Press Start with my film, and give it a title, 12 minutes, and completion on 1 December 2026.
  Add a confirmed open online release on 5 January 2027. Tick First Reel, and Ten Below, whose limit is
  10 minutes.
- *Right answer.* The screens agree. Either Ten Below is ruled out, and its conflict is listed, or it's
  not eligible, and its card says that the film is too long.
- *What it did.* The chart said "Ruled out", and the card "Open online release rules out Ten Below". Yet
  Conflicts said "No screening, past or possible, rules out a festival that you’ve chosen", and had no
  letter or exception to offer. Nothing said that the film is too long, so the one reason that she's
  given is one whose exception wouldn't get her in.

### For the owner to decide

Each of these was seen, looks deliberate, and could hurt her.

1. **A real yes can cost more than the page foretold.** Mark Copper Sky as invited, with the world
   premiere that its entry declares. The table, the switch and Dates say that a yes gives up only Release
   on my channel. Confirming makes that declaration a promise, and Harbour Light, First Reel, Lanterne
   d’Or and Long Night Shorts all become "Must be turned down". She first hears of it in the form where
   she records the yes. Should the forecast use what she told the festival?
2. **Last year's exception is asserted to next year's festival.** Have Harbour Light overlook a public
   screening in Ireland, mark it as not selected, and enter its next edition. That edition isn't ruled
   out, €12.00 is due, and its entry tells the festival "you have made an exception for it". The only
   caution is a message that lasts 15 seconds. The guessed dates aren't marked after that either.
3. **A screening that has taken place can be erased with no warning.** Confirm Harbour Light, and on
   25 April 2027, after it has closed, change it to "Withdrawn or declined". The form shows no preview,
   and the world premiere is on offer again at Lanterne d’Or.
4. **A promise that has become untrue guards nothing.** Confirm Copper Sky, and then Harbour Light. She's
   told to offer Copper Sky the international premiere instead. Until she records that, First Reel and
   Long Night Shorts aren't held back, though either would use it up.
5. **A longer cut drops an entry that she may have sent.** On 20 March 2027 the page asks whether she sent
   the film to Long Night Shorts. Change the length to 26 minutes, and the question goes unanswered,
   since that festival is no longer pending.
6. **Undo doesn't always last until a reload,** as README.md says it does. Remove Ironworks, and type one
   letter of the director's name in another tab. Undo is then off in the first tab, while its message
   still says "Undo brings it back".
7. **Editing a sent festival in two tabs makes a rival of it.** Saving both forms for Lanterne d’Or
   leaves a second one, ticked and unsent, and "Lanterne d’Or would rule out Lanterne d’Or".
8. **Three limits that README.md names are as it says.** An earlier edition's fee has no way to be
   corrected. A length that's typed just before a reload is lost. Renaming the film changes every id in
   the calendar file, so a second import would double every event.
