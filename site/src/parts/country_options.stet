import ../rules/countries { Country }

pub view CountryOptions() {
  for country in Country.all { <option value={country.name}>{country.label}</option> }
}
