// The claims take each country's continent from the table, so only this would notice one that
// moved.
test "each country is on its continent" {
  expect Continent.all.map(
    continent => "{continent.label} {Country.all.count(it => it.continent == continent)}"
  ) == ["Africa 54", "Asia 49", "Europe 45", "North America 23", "South America 12", "Oceania 14"]
  expect [Country.cyprus, :russia, :turkiye, :egypt, :mexico].map(it => it.continent)
    == [:europe, :europe, :asia, :africa, :north_america]
}
