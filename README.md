# Film Festival Entry Pack

A short film has only one world premiere, and it's easy to spend by accident. This page is for a
graduate who is entering festivals. It works out which premiere you can honestly claim at each, and
which acceptance would rule out which other festival. Then it prepares the entries, with their fees
and the dates when you may have to choose.

The page runs in the browser with no server, and saves there. The twelve festivals that it comes with
are invented, and so are their rules.

## Running it

It's written in Stet, whose pages are experimental. You need `stet` and Node 22.15 or later, and
Chromium for the tests.

    stet run --watch                  # serves it at http://127.0.0.1:8080
    stet release                      # writes site/dist, which works from any folder of a web server
    stet prove --thorough             # proves the claims
    stet test --thorough --scripts    # runs the tests

## An example

A first visit opens on an example film, *The Salt Year*. Its dates are counted from that day, so these
steps work on any day. If you've saved a pack already, try them in a private window.

1. On **Season**, turn on the switch beside Harbour Light to suppose that you say yes to it. The page
   answers "Harbour Light rules out Lanterne d’Or", since Lanterne requires the world premiere, and
   "Long Night Shorts drops to the international premiere". Nothing has been saved.
2. Go to **Entries**. The entry for Long Night Shorts still declares the world premiere, since Harbour
   Light is only a possibility.
3. Beside Harbour Light, press **Update the status** and choose **Confirmed**. The form shows the same
   cost. Press **Save anyway**.
4. The entry for Long Night Shorts now declares the international premiere, discloses Harbour Light,
   and gives a fee of €16.50. Press **Copy the entry**, and it's ready to send.

When you want to enter your own film, press **Start with my film**.

## The five screens

- **Season** draws the screenings and festivals on a timeline, and lists their conflicts. From a
  conflict you can write a letter that asks for an exception, or record one.
- **Film** takes the length, the completion date, and each screening or online release, whether it's
  confirmed or only an idea. Backups are here too.
- **Festivals** shows each one's rules and how the film stands there. You can tick, edit or add
  festivals, take back an exception, and enter a next edition.
- **Dates** lists the deadlines and the choices, and marks a choice that's due before a rival's news.
- **Entries** has the fees, and an entry for each festival to copy or print. You record there what
  you've sent, and what they answered.

## The rules that it always keeps

1. A premiere is never claimed where an earlier screening counts under that festival's own definition.
2. Pending entries are possibilities, and confirmed screenings are facts. Only a fact takes a
   premiere away. A possibility puts it at risk.
3. Every conflict names the two events and the rule involved.
4. The passing of time alone never removes a possibility or a conflict.
5. The page never advises withdrawing from a screening that may have taken place, whether it's
   confirmed, or is an overdue entry whose festival has opened.
6. Two different items never share an id in a calendar file.
7. A festival's exception never changes which premiere you can claim, there or anywhere else.
8. An exception excuses only the one event, at the one festival, that it was given for.
9. While what you promised a confirmed festival is still true, a possibility that would break that
   promise is in conflict with the festival, unless the festival has made an exception for it.
10. No festival moves on to its next edition unless you press its button.
11. Moving a festival on to its next edition never changes the total paid.
12. Moving a festival on to its next edition leaves every other festival's dates, rules and status as
    they were.
13. Once your answer to an invitation is overdue, the page asks about it until you record what happened.
14. No exception passes from one edition of a festival to the next.
15. A form never gives the all clear to a change that takes a premiere from a pending or confirmed
    festival.

## How the details were settled

The brief, SPEC.md, leaves these open.

### Premieres

- There are four premieres: world, international (outside the film's country), continental and
  national. At a festival in the film's own country, an international premiere means a world one. Each
  country is on one continent, so Cyprus and Russia are in Europe, and Türkiye is in Asia.
- A festival's definition is the kinds of showing that it counts, and perhaps an audience above which a
  private screening counts too. An audience that's left blank is taken to be above it.
- A showing is earlier if it might be, that is, if it's on or before the festival's last day. Two
  festivals that overlap each count against the other, until you confirm them and give the days of your
  screenings. Two showings on one day always do.
- An online release reaches every country unless it's limited to one, and taking it down gives nothing
  back. An online festival is a worldwide online release.

### Facts and possibilities

- A confirmed screening is a fact, even before it takes place. An invitation is a possibility until you
  confirm it. So is a festival that's ticked but not marked as sent, if the film meets its limits and is
  completed by its last deadline.
- An entry that's ruled out is still pending until you withdraw it or untick it, since a festival can
  make an exception. It goes on putting other premieres at risk, but brings no choice. If it has invited
  you, Dates lists the answer on its day, and says what rules it out.
- A conflict is live unless it's between two possibilities, one of which is ruled out already. Conflicts
  are grouped under the festival whose rule it is, with ruled-out festivals first and then by opening
  day, and those that aren't live are kept apart. With more than twelve live ones, the groups start
  folded. They stay as you leave them until you go to another screen.

### Promises and corrections

- What you told a festival is recorded, even if it was untrue or has become so. The page then says what
  to correct, whatever else is wrong with that entry.
- Once the festival is confirmed, what you told it is a promise. A pending entry promises nothing, and
  nor does a supposed yes. A possibility that would use up the promised premiere, by that festival's
  definition, conflicts with it just as if it were required. If it breaks the requirement too, there's
  one conflict, for the requirement.
- A fact that breaks only a promise rules nothing out. A preview or a switch warns of it first, and
  afterwards a correction is due. An untrue promise binds nothing, even if that fact is overlooked.

### Exceptions

- An exception is recorded from any conflict, and means that the festival whose rule it is will overlook
  the other event. That pair then has no conflict, for a requirement or a promise. Two festivals that
  overlap each need their own. Corrections are still due, and the entry declares only what's left, and
  discloses an overlooked fact as counting. The festival's card lists its exceptions.
- An exception is for the event as it stood, and never passes to another record. It's dropped when the
  event is removed, or its kind, place, audience or day is edited, which for a festival are its format,
  country and opening day. A new name or status keeps it, as does the day of a festival screening, or
  any edit to the rules or dates of the festival that gave it.
- A conflict's letter offers the best premiere that the facts would leave if the other event happened,
  and takes no account of other possibilities. Advice to ask for an exception names the festival whose
  rule is in the way, or each of them if an entry would break several agreements.

### Reminders

- An idea whose day has gone stays a possibility, and so does an entry whose news or answer is overdue.
  The page asks you what happened, whatever else is wrong with the entry.
- Once a ticked festival's last deadline has passed, a reminder and its card ask whether you sent the
  film, even if you ticked it after that day or it's ruled out. Until you mark it as sent or untick it,
  its conflicts, news, answer and choices stay as they were on its last open day. It has no deadline in
  Dates.
- If something is in the way of an entry that you've sent, you're advised to withdraw or ask for an
  exception, but only until the film may have screened there. For a confirmed entry that's ruled out,
  that's the first day on which it might screen, and you're then told to tell the festival. For an
  overdue entry it's the opening day. You're then told that the film may have been shown, and "Must be
  turned down" becomes "May have screened". Either way, the reasons, conflicts and corrections stay.
- If the film no longer meets a confirmed festival's limits, a reminder names the limit until the last
  possible day of its screening has passed. The screening remains a fact throughout.

### Entries, fees and dates

- Once the film is described, an entry is prepared for each confirmed festival that isn't ruled out, and
  for none that's over. A pending one gets an entry unless it's ruled out, can't take the film, would
  break a confirmed one's rule or promise, or is unsent after its last deadline. A ticked, unsent
  festival's fee is due unless one of those same four things is true.
- The fee is that of the first deadline that can still be met, or the cheaper of two on one day. Fees are
  in euros, and a discounted one is rounded down to the cent. The cost of leaving it late comes from the
  most that you'd be quoted on a later day.
- A choice falls on the day that its first side is due. An unsent entry that would break the rule of a
  confirmed festival has no dates, so its choices fall on its rivals' days.
- In the calendar file, a festival's deadline, news, answer and screening each keep their id when their
  day or wording changes, and so does each of your own screenings. So importing a later file moves the
  event.

### Next editions

- You can enter a festival's next edition from the day after its last deadline. All its dates move on by
  the fewest whole years that bring that deadline to today or later, and 29 February becomes the 28th in
  a year that has none. It's then ticked and not sent yet, and a message says that the dates are a guess.
- A pending entry moves on only once you say that it's over, or that you never sent it, and a no changes
  nothing. A confirmed festival never moves on, even after it has closed, since that would erase a fact
  and a promise. Its card says to add the next edition as a festival of its own.
- Moving on drops the exceptions that the festival gave, and those that others made for it, and the
  message names them. A pack that was moved on by an earlier version of the page keeps its own.
- What you paid for an earlier edition has its own row in the fee table, under the name and year that
  the edition had. It stays there, and in the total paid, even if you untick or remove the festival.

### Forms

- The forms for a screening, a festival and an entry never refuse a fact, however costly, but they
  preview its cost. A preview names the record's live conflicts, each exception that's dropped, and each
  fact that breaks only a promise that was already made and true, unless that fact is overlooked.
- A preview or a switch also names each pending or confirmed festival that's newly ruled out, or that
  loses a premiere, even if it's ruled out already. A fact is checked against the unticked festivals
  that you could enter too, but an idea isn't.
- An entry's form warns of a correction just when saving it, as it's filled in, would bring one. So
  there's no warning for an entry that's over, or while the fee is blank or the day is outside the
  festival. A day that's half typed counts as blank.
- Escape asks before it drops one of those three forms if you've changed it, and saying no keeps all
  that you typed. An unchanged form closes at once, and so does Cancel.
- A length that isn't whole minutes or seconds isn't saved, and a message beside the field says so.
- A completion date that you type is saved when you press Enter, or leave the field or the page. One
  that's unfinished, doesn't exist or hasn't a four-digit year leaves the date as it was before you
  began, and a message says why. Erasing all of it clears the date.

### Saving

- Undo takes back one save, or one field of the film. It keeps 100 steps, until the page is reloaded or
  another tab saves.
- If another tab changes a screening or a festival while its form is open here, saving keeps both. An
  entry's form starts over from what the other tab saved.
- Each save that can't be read is offered as a download of its exact text. The offer stays, through
  later changes and reloads, until you dismiss it, which asks first and then erases the text.

## Its limits

The page can tell you too little, or mislead you, in these cases.

- The forecast of a yes leaves out your promise, so confirming can cost more. You may also have to turn
  down earlier festivals to keep it.
- A festival that's both ruled out and outside its limits shows only as ruled out, with no conflict
  listed.
- A confirmed festival's card can say that it conflicts with nothing, while a ruled-out invitation would
  break your promise to it.
- A ticked entry that was never marked as sent can still read "Must be turned down" after its festival
  opens. You're asked whether you sent it.
- After its message has gone, nothing marks a next edition's dates as guessed.
- An entry that you mark as sent starts with today's premiere, so change that if you sent a better one.
- Nothing warns you if you withdraw from a screening that has taken place, or move the completion date
  past one. A longer cut ends the question about an unmarked entry whose limit it's over.
- Dates lists a festival's next deadline and mentions the one after it, but not a third.

Editing and saving have these limits.

- An exception is recorded only from a conflict on Season, so a festival has to be ticked first. One to
  a limit, such as the length, is recorded by editing that festival's rules.
- The fee for an earlier edition can't be edited, so correct it before you move the festival on.
- Starting a new film drops the festivals that you added.
- A festival's form that's open over midnight, before anything has been saved, adds a copy.
- A reload drops a half-filled form without asking. The film's length is saved only when you press Enter
  or leave its field, and a browser that's killed can lose the last minute of saves.

The calendar file has these.

- Renaming the film, a festival or a screening makes new calendar events, beside the old ones. So does
  the first import after one from an earlier version of the page, whose ids came from the day and title.
- An item that has gone from Dates stays in your calendar until you delete it there. If you remove a
  record and add another with the same name, that may take over its events. A festival's next edition
  takes over those of the one before.

## What's proved, and what's only tested

`stet prove` checks the answers that the page works out, for every pack. That a screen asks the right
question and shows the answer is only tested, and so is most wording. No proof rules out a crash.

- **Premieres.** Rules 1 and 2 are proved, with what makes an entry pending and what uses a premiere up.
  The chart and the cards offer the best premiere that no fact has used up, and no declaration picks one
  that's used up. The world premiere "goes to" just the confirmed festivals where you can still claim
  it. Each country's continent is only tested.
- **Conflicts.** Rules 3 and 9 are proved. A pending or confirmed festival has just the conflicts that
  its requirement, its promise and its exceptions call for, and each is in that festival's group. The
  order of the groups, and folding them, are only tested.
- **What a yes costs.** It's proved that a yes newly rules a festival out just when the two conflict over
  its requirement. Each such festival that's pending or confirmed is listed as given up, and none that's
  unticked or over is.
- **Exceptions.** Rules 7 and 8 are proved, and so are which changes drop an exception and what a letter
  offers. Recording one, or taking it back, changes nothing else in the pack. Whom you're advised to ask
  is only tested.
- **Time.** Rules 4 and 13 are proved, and time alone never makes a yes look cheaper. It's proved that
  you're reminded of overdue news, an unmarked entry, an untrue declaration and a confirmed festival's
  unmet limit. The other reminders, and that Dates keeps an unmarked entry's items, are only tested.
- **Advice.** Once a confirmed entry may have screened, the advice about its being ruled out is proved
  to begin with "Tell" and the festival's name. For an overdue one, any advice begins by saying that it
  may have shown the film. That nothing on the page then advises withdrawing (rule 5) is only tested.
- **Choices.** It's proved that a choice names each rival in a live conflict that's confirmed, or due on
  the same day or later, and nothing that isn't a rival. An invitation that's ruled out brings a plain
  answer and no choice. Finding a choice's day, marking one that's due before a rival's news, and
  listing them in Dates are only tested.
- **The calendar file.** Rule 6 is proved, and an id depends only on the film's title, the record, its
  name, and which of its four dates the item is. Telling those apart, and writing the file, are only
  tested.
- **Fees and entries.** The length and age limits, which fees are due, their amounts, the cost of leaving
  it late and the totals are proved. So is which entries are prepared. The price that a screen writes
  for a festival, and when the film counts as described, are only tested.
- **Next editions.** Rules 11, 12 and 14 are proved, and so are when a festival can move on, short of the
  year 9999, and its new dates. Moving on loses no fact, promise or unrelated exception, and does nothing
  if another tab has changed the entry. Rule 10 is only tested.
- **Previews.** Rule 15 is proved, and a preview leaves out nothing that's listed under Forms. Which
  premiere it names, other warnings of a mere risk, and that it raises no false alarm are only tested.
- **Forms.** It's proved that a screening's and an entry's forms give the kind, day, place, audience,
  status, fee and declaration that you typed, and a festival's its premiere rule. A confirmed screening
  with a date is never refused, and an entry's form warns of a correction just as Forms says. Saving
  replaces only the record that you opened, if that's still as it was. A festival's deadlines, fees and
  limits, filling a form from a saved screening or festival, and starting one over are only tested.
- **Asking first.** It's proved that no button replaces the pack, or moves a festival on, without the
  check for saved work or a pending entry. That those checks then ask you is only tested. No button
  dismisses an unreadable save without your yes. These three proofs rest on Stet's experimental model of
  a page.

The chart, Escape, the fields for the length and the completion date, saving, Undo, and finding and
keeping an unreadable save are only tested.

The tests compare the rules with a separate, plain model on generated packs, whose film is always Irish.
Page tests read the screens back as the example goes through its season. The page has been tried only in
Chromium, and the calendar file hasn't been tried in a calendar app.

## The code

The code is in site/src, with each file's tests beside it.

- rules/ has the rules, with no vars or views. Start with premiere.stet, and go on to pack.stet,
  conflicts.stet and season.stet. The ways to change a pack are in rules/pack/. effects.stet works out
  the previews, reminders.stet decides every reminder, and words.stet has the wording that's shared.
- state.stet keeps the pack, and unread_saves.stet keeps any save that couldn't be read.
- screens/ has a file for each tab, and parts/ has the views that they're made of.
- helpers.tests has the steps that page tests share. They all start on 9 January 2027.

The claims stand in the functions that they're about, in rules/ and app.stet. rules/model.tests and each
`spec fn` say a rule a second time on purpose. Never merge one with the code that it checks, or one slip
would change both.

The page uses Stet's look, tabs, dialogs, toasts, tooltips, icons, file button, data tables and undo.
Three parts that might have fitted were left out.

- The combobox isn't used for countries, or for the kinds that a festival counts. A plain select is tied
  straight to a country and can't be left half typed, and checkboxes also show the kinds that aren't
  counted.
- The data table isn't used for the timeline, whose arrows cross from row to row. So the rows have to
  keep their height and their order.
- The ready-made confirm dialog isn't used for the question at Escape. A click on its "no" makes Stet
  clear any field whose text isn't valid yet, so that question is a form in a plain dialog.
