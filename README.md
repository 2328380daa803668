# Film Festival Entry Pack

A short film has only one world premiere, and it's easy to spend by accident. This page works out
which premiere you can honestly claim at each festival, and which acceptance would rule out which
other festival. Then it prepares the entries, with their fees and the dates when you may have to
choose.

It runs in the browser with no server, and saves there. It's written in Stet, whose pages are
experimental. The twelve festivals that it comes with are invented, and so are their rules.

    stet run --watch    # serves it at http://127.0.0.1:8080, and needs Node 22.15 or later
    stet release        # writes the site to site/dist, which works from any folder of a web server

## Using it

It opens on an example film. Try things on that, or press **Start with my film**.

- **Season** draws the screenings and festivals on a timeline, with an arrow for each conflict. Turn
  on a festival's switch to see what saying yes to it would cost. Each conflict below has a letter that
  asks for an exception, and a button to record one.
- **Film** takes the length, the completion date, and each screening or online release, whether it's
  confirmed or only an idea. Backups are here too.
- **Festivals** shows each one's rules and how the film stands there. You can edit them or add more,
  and take back an exception. Once a festival's last deadline has passed, you can enter its next edition.
- **Dates** lists the deadlines and the choices, and marks a choice that's due before a rival's news.
- **Entries** has the fees, and an entry for each festival to copy or print. Record there what you've
  sent, and what they answered.

The forms for a screening, a festival and an entry show which premieres a change would cost before
you save it, and the conflicts that it leaves that record in. They never refuse a fact, however
costly. A fact is also checked against the festivals that you haven't chosen, but an idea isn't. Undo
takes back one save, or one field of the film. It keeps 100 steps, until the page is reloaded or another
tab saves.

If another tab changes a screening or a festival while its form is open here, saving keeps both. An
entry's form starts over from what the other tab saved.

## The rules that it keeps

1. A premiere is never claimed where an earlier screening counts under that festival's own definition.
2. Pending entries are possibilities, and confirmed screenings are facts. Only a fact takes a
   premiere away. A possibility puts it at risk.
3. Every conflict names the two events and the rule involved.
4. The passing of time alone never removes a possibility or a conflict.
5. The page never advises withdrawing from a screening that may have taken place, whether it's
   confirmed, or is an overdue entry whose festival has opened.
6. Two different items never share an id in a calendar file.
7. An exception never changes which premiere you can claim, at any festival.
8. An exception excuses only the one event, at the one festival, that it was given for.
9. A possibility that would break a promise that's still true is always in conflict with that
   festival, unless it's been excused.
10. No festival moves on to its next edition unless you press its button.
11. Moving a festival on never changes the total paid.
12. It leaves every other festival's dates, rules and status as they were.
13. An overdue answer is asked about until you record what happened.
14. No exception passes from one edition of a festival to the next.
15. A form never gives the all clear to a change that takes a premiere from a pending or confirmed
    festival.

The brief leaves some things open, and they were settled like this.

- **A festival's definition** is the kinds of showing that it counts, and perhaps an audience above
  which a private screening counts too. An audience that's left blank is taken to be above it.
- **There are four premieres:** world, international (outside the film's country), continental and
  national. At a festival in the film's own country, an international premiere means a world one.
  Each country is on one continent, so Cyprus and Russia are in Europe, and Türkiye is in Asia.
- **"Earlier" includes "might be earlier".** A showing counts if it's on or before the festival's
  last day. Two festivals that overlap each count against the other, until you confirm them and give
  the days of your screenings. Two showings on one day always do.
- **An online release** reaches every country unless it's limited to one, and taking it down gives
  nothing back. An online festival is a worldwide online release.
- **An invitation is still a possibility** until you confirm it. So is a festival that you've chosen
  but not marked as sent, if the film meets its limits and is completed by its last deadline. A
  confirmed screening is a fact even before it takes place.
- **Once a chosen festival's last deadline has passed,** a reminder and its card ask whether you sent
  the film, even if you ticked it after that day or it's ruled out. Until you mark it as sent or untick
  it, its conflicts, news, answer and choices stay as they were on its last open day. It has no fee
  due, no deadline in Dates and no prepared entry.
- **An entry that's ruled out is still pending** until you withdraw it or untick it, since a festival
  can make an exception. It goes on putting other premieres at risk, but brings no choice. If it has
  invited you, Dates lists the answer on its day, and says what rules it out. A preview or a switch
  says which premieres a change would cost there, as it does at a confirmed festival that's ruled out.
- **What you told a confirmed festival is a promise.** A pending entry promises nothing, and nor does a
  supposed yes. A possibility that would use up the promised premiere, by that festival's definition,
  conflicts with it just as if it were required. If it breaks the requirement too, there's one conflict,
  for the requirement.
- **A fact that breaks only a promise** rules nothing out. A preview or a switch warns of it first, and
  afterwards you're told to correct the claim. The promise binds nothing while it's untrue, even if the
  festival overlooks that fact.
- **An exception** is recorded from a conflict, live or not, and means that the festival whose rule it
  is will overlook the other event. That pair then has no conflict, for a requirement or a promise. Two
  festivals that overlap each need their own. Corrections are still due, and the entry declares only
  what's left, and discloses an overlooked fact as counting. The festival's card lists its exceptions,
  and takes them back.
- **An exception is for the event as it stood.** It's dropped when the event is removed, or its kind,
  place, audience or day is edited, which for a festival are its format, country and opening day. The
  form's preview says so first. A new name or status keeps it, as does the day of a festival screening,
  or a change to the rules of the festival that gave it. It never passes to another record.
- **Each conflict has a letter** that asks for the exception. It offers the best premiere that the facts
  would leave if the other event happened, and takes no account of other possibilities. Advice to ask
  for an exception names the festival whose rule is in the way, or each of them if an entry would break
  several agreements.
- **Conflicts are grouped** under the festival whose rule it is, with ruled-out festivals first and then
  by opening day. With more than twelve live conflicts, the groups start folded. They then stay as you
  leave them until you go to another screen. Conflicts that leave nothing to decide are grouped apart.
- **A confirmed entry that's ruled out** brings advice to withdraw or ask for an exception, but only
  until the first day on which it might screen. From then on you're told to tell the festival, and
  the reminder still names both events and the rule.
- **A confirmed entry whose limits the film no longer meets** brings a reminder that names the limit,
  until the last possible day of its screening has passed. It remains a fact throughout.
- **A choice falls on the day that its first side is due.** An unsent entry that would break the rule
  of a confirmed festival has no fee and no dates, so its choices fall on its rivals' days.
- **Nothing is settled by the passing of time.** An idea whose day has gone, or an overdue answer,
  stays a possibility, and the page asks you what happened.
- **An overdue answer, or overdue news,** is asked about whatever else is wrong with the entry. Once its
  festival has opened too, the advice to withdraw gives way to a reminder that the film may have been
  shown, with the same reasons, and "Must be turned down" becomes "May have screened". Its conflicts and
  corrections stay.
- **What you told a festival is recorded,** even if it was untrue or has become so. The page then
  says what to correct, whatever else is wrong with that entry. The entry's form warns of a correction
  just when saving it, as it's filled in, would bring one. So there's no warning for an entry that's
  over, or while the fee is blank or the day is outside the festival.
- **The next edition** can be entered from the day after a festival's last deadline. All its dates move
  on by the fewest whole years that bring that deadline to today or later, and 29 February becomes the
  28th in a year that has none. It's then ticked and not sent yet, and a message says that the dates are
  a guess.
- **A confirmed festival doesn't move on,** even after it has closed, since that would erase a fact and a
  promise (rules 1, 2 and 9). Its card says to add the next edition as a festival of its own.
- **A pending entry moves on only once you say that it's over,** or that you never sent it (rule 2). The
  button asks, and a no changes nothing.
- **An exception is for one edition.** Moving on drops those that the festival gave, and those that
  others made for it, and the message names them. Editing its rules keeps those that it gave, even if
  its dates change, and a pack that was moved on by an earlier version of the page keeps its own.
- **What you paid for an earlier edition** has its own row in the fee table, under the name and year that
  the edition had. It stays there, and in the total paid, even if you untick or remove the festival.
- **A length that isn't whole minutes or seconds** isn't saved, and a message beside the field says so.
- **A completion date that you type** is saved when you press Enter, or leave the field or the page. One
  that's unfinished, doesn't exist or hasn't a four-digit year leaves the date as it was before you began,
  and a message says why. Erasing all of it clears the date.
- **Fees** are in euros, and a discounted fee is rounded down to the cent. Of two deadlines on one
  day, the cheaper is quoted.
- **A save that can't be read** is offered as a download of its exact text. The offer stays, through
  later changes and reloads, until you dismiss it, which asks first and then erases the text. If
  there are several, each is offered.
- **Escape asks before it drops a form** for a screening, a festival or an entry that you've changed,
  and saying no keeps all that you typed. An unchanged form closes at once, and so does Cancel.
- **In the calendar file,** a festival's deadline, news, answer and screening each keep their event's
  id when their day or wording changes, and so does each of your own screenings. So importing a later
  file moves the event.

## Its limits

- An exception is recorded only from a conflict on Season, so a festival has to be ticked first. One to
  a limit, such as the length, is recorded by editing that festival's rules.
- An entry that you mark as sent starts with today's premiere, so change that if you sent a better one.
- Nothing warns you if you withdraw from a screening that has taken place, or move the completion date
  past one. A longer cut ends the question about an unmarked entry whose limit it's over.
- Starting a new film drops the festivals that you added.
- Dates lists a festival's next deadline and mentions the one after it, but not a third.
- The fee for an earlier edition can't be edited, so correct it before you move the festival on.
- A reload drops a half-filled form without asking. The film's length is saved only when you leave
  its field, and a browser that's killed can lose the last minute of saves.
- Renaming the film, a festival or a screening makes new calendar events, beside the old ones. So does
  the first import after one from an earlier version of the page, whose ids came from the day and title.
- An item that has gone from Dates stays in your calendar until you delete it there. If you remove a
  record and add another with the same name, that may take over its events. A festival's next edition
  takes over those of the one before.

## What's proved, and what's only tested

`stet prove` shows the rules below for every pack. Three gaps apply to all of them.

- The proofs are about the answers that the page works out. That a screen asks the right question, and
  shows the answer, is only tested.
- Wording is only tested, except where a rule below says otherwise.
- No proof rules out a crash.

A festival is *in play* if it's pending or confirmed. A conflict is *live* unless it's between two
possibilities, one of which is ruled out already.

**Premieres and conflicts**

- **What counts.** A showing uses up a premiere just when it's on or before the festival's last
  possible day, its kind or its audience counts there, and it's inside that premiere's territory.
  Which continent each country is on is only tested, by a count and a few examples.
- **Premieres (rule 1).** A festival's premiere is the best one that no fact has used up there, and none
  that's picked for a declaration has been used up. Where the chart or a card offers a premiere, or says
  "Confirmed", it names that one. The world premiere "goes to" just the confirmed festivals where you
  can still claim it.
- **Corrections.** If an entry is waiting, invited or confirmed, what you told the festival is found
  untrue just when a fact contradicts it. A reminder then corrects it. An entry's form has a warning just
  when its fee and day are acceptable, and a fact contradicts it by the status, premiere and day that are
  filled in. A day that's half typed counts as blank.
- **Facts and possibilities (rule 2).** Only what's confirmed is a fact. Every pending entry and every
  idea is a possibility, and nothing else is. A festival that's ticked but not sent is pending just when
  the film meets its limits and isn't completed after its last deadline.
- **Conflicts (rule 3).** A festival in play has a conflict with each event that would use up the premiere
  that it requires, and with each possibility that would break a promise to it that's still true. It has
  none with an event that it overlooks, and no others. Each conflict's sentence names both events, the
  premiere, and why the earlier event counts. Each is grouped under the festival whose rule it is, and
  none is left out. The order of the groups, and folding them, are only tested.
- **What a yes costs.** If a festival isn't ruled out yet, a yes to another rules it out just when the two
  conflict over the premiere that it requires. Every festival in play that a yes would newly rule out is
  listed as given up, and no festival that's out of play is. This leaves out your promise, so confirming
  can cost more: you may also have to turn down earlier festivals to keep it.
- **Promises (rule 9).** Only a confirmed entry promises, and its promise is what you told it. A supposed
  yes promises nothing. A possibility that would break a true promise is in a live conflict with that
  festival, unless it's excused.
- **Exceptions (rules 7 and 8).** Recording one, or taking it back, changes nothing else in the pack, and
  no premiere that you can claim. Recording one removes the conflict between that event and that
  festival's rule, and adds or removes no other. Saving or removing a screening or a festival drops just
  the exceptions whose event no longer stands as it stood, and none passes to a new record. Recording a
  status keeps them all.
- **Letters.** A letter offers the best premiere that the facts and that one event leave. Whom you're
  advised to ask is only tested.

**Dates and fees**

- **Time (rule 4).** A pack that's left alone keeps every possibility and conflict. A live conflict stays
  live, and a yes gives up all that it did. Once a pending festival's last deadline has passed and you
  haven't marked it as sent, a reminder asks about it. That Dates keeps its news, its answer and its
  choices is only tested.
- **Advice (rule 5).** From the first day on which a confirmed entry might screen, the advice about its
  being ruled out begins with "Tell" and the festival's name. Once an overdue entry's festival has
  opened, any advice about what's in its way begins by saying that it may have shown the film. That
  nothing on the page then advises withdrawing is only tested. If the film fails a confirmed festival's
  limits, a reminder warns you until its last possible day there has passed.
- **What's overdue (rule 13).** From the day after an invitation's answer was due, or a waiting entry's
  news, a reminder names the festival and says that it was due.
- **Choices.** A possibility's choice names every rival in a live conflict with it that's confirmed, or
  that has to be settled on the same day or later. It names nothing that isn't in conflict with it. An
  invitation that's ruled out brings a plain answer on its day, and no choice. Finding the day of a
  choice, marking one that's due before a rival's news, and listing these in Dates are only tested.
- **Calendar ids (rule 6).** No two items in Dates get the same id. An id depends only on the film's
  title, the record and its name, and whether the item is its deadline, news, answer or screening.
  Telling those four apart, and writing the file, are only tested.
- **Limits and fees.** The length limit and the oldest completion date are applied exactly. A fee is
  due just for a ticked, unsent festival that the film can enter, that isn't ruled out, and that
  wouldn't break a confirmed one's rule or promise. It's the fee for the first deadline that can still
  be met, with the right discount. The cost of leaving it late comes from the most that you'd be quoted
  on a later day. The totals add up, and the total paid includes earlier editions. The price that's
  written for each festival, on any screen, is only tested.
- **Next editions (rules 11, 12 and 14).** A festival has a next edition just when its last deadline has
  passed, short of the year 9999. Every date moves on by the fewest whole years that bring that deadline
  to today or later, and nothing else differs. Moving on makes it that edition, ticked and not sent. If
  it's confirmed, or another tab has changed it, nothing happens. The total paid stays the same, and so
  do every other festival's dates, rules and status. No fact or promise is lost. The exceptions that
  it gave, or that were made for it, are dropped, and no others.

**Entries and forms**

- **Entries.** Once the film is described, an entry is prepared for each confirmed festival that isn't
  ruled out. A pending one gets an entry too, unless it's ruled out, can't take the film, would break a
  confirmed one's rule or promise, or is unsent after its last deadline. One that's over gets none.
  What "described" takes is only tested.
- **Previews (rule 15).** A change that takes a premiere from a festival that it leaves in play never
  gets the all clear. A preview reports:
  - each festival in play that the change newly rules out, and each other that loses a premiere, even if
    it's ruled out already;
  - each unticked one that you could have entered, if it's ruled out or loses a premiere;
  - each live conflict of the record that you're editing or adding;
  - each exception that's dropped;
  - each fact that breaks only a promise, if that promise was already made and true, and the festival
    doesn't overlook the fact.

  Which premiere it names, other warnings of a mere risk, and that it raises no false alarm are only
  tested.
- **Forms.** A screening's form gives the kind, day, place, audience and status that you typed, and never
  refuses a confirmed one that has a date. An entry's gives its status, fee and declaration. A festival's
  gives its premiere rule, but its deadlines, fees and limits are only tested. Saving a screening or a
  festival puts it in the pack, and replaces only the one that you opened, if that's still as it was.
  Recording a status changes just that entry. Filling the form from a saved screening or festival, and
  starting an entry's form over for another tab, are only tested.

**Asking first**

These three claims are in site/src/app.stet, and rest on Stet's experimental model of a page. All the
others are in site/src/rules.

- **Replacing the pack.** A backup or a new film replaces it only after the check for saved work. That
  the check then asks you is only tested.
- **Dismissing a save that can't be read.** No button does so without a yes to a question. Finding,
  keeping and downloading the text are only tested.
- **Moving a festival on.** No button does so without the check for a pending entry. That the check then
  asks you is only tested, and so is rule 10, that nothing moves on until you press its button.

**The tests**

The chart, the other reminders, Escape, the fields for the length and the completion date, saving and
Undo are only tested too.

- rules/model.tests is a separate, plain model of the rules. On generated packs,
  rules/against_model.tests compares with it each conflict's events and rule, and each festival's
  premiere, verdict, cost and declaration, as well as the choices, the previews and what each letter
  offers. Those packs have promises, exceptions, audiences, crowd limits, screening days, every status,
  and festivals that the film can't enter. The film is always Irish. On later days it compares the
  corrections, the questions about unmarked and overdue entries, the advice to withdraw and the warnings
  about limits. It also compares the dates of a next edition, around the end of February in leap years
  and others.
- Page tests read the screens back, also once a premiere has been spent or a festival has said no, and
  on later days of the example's season.

The page has been tried only in Chromium, and the calendar file hasn't been tried in a calendar app.

    stet prove --thorough && stet test --thorough --scripts

## The code

site/src/rules has the rules, with no vars or views. Start with premiere.stet, and go on to pack.stet,
conflicts.stet and season.stet. state.stet keeps the pack, and unread_saves.stet any save that couldn't
be read. screens/ has a file for each tab, and parts/ has the views that they're made of.

It uses Stet's look, tabs, dialogs, toasts, tooltips, icons, file button, data tables and undo. Three
parts that might have fitted were left out.

- The combobox, for countries and for the kinds that a festival counts. A plain select is tied straight
  to a country and can't be left half typed, and checkboxes also show the kinds that aren't counted.
- The data table, for the timeline. Its arrows cross from row to row, so the rows have to keep their
  height and their order.
- The ready-made confirm dialog, for the question at Escape. A click on its "no" makes Stet clear any
  field whose text isn't valid yet, so that question is a form in a plain dialog.
