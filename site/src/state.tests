import json

test "any pack that's saved can be read back as it was" (saved: Saved) {
  expect json.try_decode<Saved>(json.encode(saved)) == saved
}

test "a pack that was saved before there were exceptions or editions opens with none" {
  text = `{"pack":{"film":{"title":"The Salt Year","director":"","school":"","logline":"","home":"ireland","minutes":14,"seconds":32,"completed":"2026-10-31","is_student_film":true},"screenings":[],"entries":[[1,{"festival":{"name":"Harbour Light","city":"Cork","country":"ireland","format":"cinema","deadlines":[{"tier":"early","day":"2027-01-12","fee":15.00}],"student_discount":20,"notifies":"2027-03-08","reply_by":"2027-03-18","opens":"2027-04-13","closes":"2027-04-18","max_minutes":20,"completed_since":"2025-10-12","requires":"national","definition":{"counted":["festival"]}},"progress":{"sent":{"status":"waiting","paid":12.00,"declared":"world"}}}]]},"is_example":false}`
  opened = read_backup(text) else panic("it should open")
  expect opened.entries[1].festival.name == "Harbour Light"
    and opened.entries[1].overlooks.is_empty()
  expect opened.earlier_fees.is_empty()
}
