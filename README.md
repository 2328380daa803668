# Film Festival Entry Pack

A short film has only one world premiere, and it's easy to spend by accident. This page works out
which premiere you can honestly claim at each festival, and which acceptance would rule out which
other festival. Then it prepares the entries, with their fees and the dates when you may have to
choose.

It runs in the browser with no server, and saves there. It's written in Stet, whose pages are
experimental. The twelve festivals that it comes with are invented, and so are their rules.

    stet run --watch    # serves it at http://127.0.0.1:8080, and needs Node 22.15 or later
    stet release        # writes the site to site/dist, which works from any folder of a web server

## Using it

It opens on an example film. Try things on that, or press **Start with my film**.

- **Season** draws the screenings and festivals on a timeline, with an arrow for each conflict. Turn
  on a festival's switch to see what saying yes to it would cost.
- **Film** takes the length, the completion date, and each screening or online release, whether it's
  confirmed or only an idea. Backups are here too.
- **Festivals** shows each one's rules and how the film stands there. You can edit them or add more.
- **Dates** lists the deadlines and the choices, and marks a choice that's due before a rival's news.
- **Entries** has the fees, and an entry for each festival to copy or print. Record there what you've
  sent, and what they answered.

The forms for a screening, a festival and an entry show what a change would cost before you save it.
They never refuse a fact, however costly. Undo lasts until the page is reloaded.

## The rules that it keeps

1. A premiere is never claimed where an earlier screening counts under that festival's own definition.
2. Pending entries are possibilities, and confirmed screenings are facts. Only a fact takes a
   premiere away. A possibility puts it at risk.
3. Every conflict names the two events and the rule involved.

The brief leaves some things open, and they were settled like this.

- **A festival's definition** is the kinds of showing that it counts, and perhaps an audience above
  which a private screening counts too. An audience that's left blank is taken to be above it.
- **There are four premieres:** world, international (outside the film's country), continental and
  national. At a festival in the film's own country, an international premiere means a world one.
  Each country is on one continent, so Cyprus and Russia are in Europe, and Türkiye is in Asia.
- **"Earlier" includes "might be earlier".** A showing counts if it's on or before the festival's
  last day. Two festivals that overlap each count against the other, until you confirm them and give
  the days of your screenings. Two showings on one day always do.
- **An online release** reaches every country unless it's limited to one, and taking it down gives
  nothing back. An online festival is a worldwide online release.
- **An invitation is still a possibility** until you confirm it. So is a festival that you've chosen
  but not sent to, for as long as the film meets its limits and a deadline is open. A confirmed
  screening is a fact even before it takes place.
- **An entry that's ruled out is still pending** until you withdraw it or untick it, since a festival
  can make an exception. It goes on putting other premieres at risk, but brings no choice.
- **Nothing is settled by the passing of time.** An idea whose day has gone, or an overdue answer,
  stays a possibility, and the page asks you what happened.
- **What you told a festival is recorded,** even if it was untrue or has become so. The page then
  says what to correct.
- **Fees** are in euros, and a discounted fee is rounded down to the cent.

## What's proved, and what's only tested

`stet prove` shows these for every pack. The claims are in site/src/rules.

- The premiere that's worked out for a festival is one that no confirmed screening or confirmed entry
  has used up there, and it's the best such one. No premiere that's picked for an entry's
  declaration has been used up either, and no entry is prepared for a festival that a fact has ruled out. Putting
  the declaration into words is only tested.
- Only what's confirmed is a fact. Every pending entry and every idea is a possibility, and nothing
  else is.
- Every event that would use up a premiere required by a pending or confirmed festival is found as a
  conflict. Each conflict holds two different events, the premiere that's required, and the part of
  the definition that makes the earlier one count.
- If a festival's premiere rule is met, saying yes to another breaks it just when that other one
  conflicts with it.
- The length limit and the oldest completion date are applied exactly. The deadline that's quoted is
  the first that can still be met, and its fee has the right discount. No fee is due for a festival
  that's ruled out or whose limits the film fails.
- The choice that's worked out for a possibility includes every rival that's to be settled on that
  day or later, apart from conflicts where one side is ruled out already. Which day each has to be
  settled by is only tested.

Those claims and the code share the definitions of "earlier" and of each premiere's territory. Further
claims check the worst mistakes without them, and a test compares the premieres and the number of
conflicts with a separate model, on generated packs.

The rest is only tested: the wording, the chart, the previews of a change, the totals, the reminders,
putting the choices on the agenda and calling them blind, the calendar file, saving, Undo and
everything that the screens draw. The page has been tried only in Chromium, and the calendar file
hasn't been tried in a calendar app.

    stet prove --thorough && stet test --thorough --scripts

## The code

site/src/rules has the rules, with no vars or views. Start with premiere.stet, and go on to pack.stet,
conflicts.stet and season.stet. state.stet keeps the pack, screens/ has a file for each tab, and
parts/ has the views that they're made of.

It uses Stet's look, tabs, dialogs, toasts, tooltips, icons, file button, data tables and undo. Two
parts that might have fitted were left out.

- The combobox, for countries and for the kinds that a festival counts. A plain select is tied straight
  to a country and can't be left half typed, and checkboxes also show the kinds that aren't counted.
- The data table, for the timeline. Its arrows cross from row to row, so the rows have to keep their
  height and their order.
