import ./catalogue
import ./helpers { day, festival_in, irish_film, today }

test "opening a festival's form and saving it changes nothing" {
  for _, entry in catalogue.new_pack(irish_film(), today()).entries {
    expect FestivalDraft.of(entry.festival).festival() == entry.festival
  }
}

test "dates that are out of order are refused" {
  draft = FestivalDraft.of(festival_in(:france, "2027-06-01"))
  expect FestivalDraft { ..draft, closes: day("2027-06-01") }.problem() is none
  expect FestivalDraft { ..draft, closes: day("2027-05-31") }.problem()
    == "“Closes” can’t be before it opens."
  expect FestivalDraft { ..draft, notifies: day("2027-02-19") }.problem()
    == "“Invitations” can’t be before the last deadline."
}

test "a deadline needs both its date and its fee" {
  var draft = FestivalDraft.of(festival_in(:france, "2027-06-01"))
  draft.deadlines[1].fee = 30
  expect draft.problem() == "Give a date for “Regular deadline”."
  draft.deadlines[1] = DeadlineDraft { tier: :regular, day: day("2027-02-01") }
  expect draft.problem() == "Give the regular fee, even if it’s 0."
}
