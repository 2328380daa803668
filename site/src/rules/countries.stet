// The countries that a film can be shown in. Each lies on just one continent.

pub table Continent | label: Str      | adjective: Str {
  africa            | "Africa"        | "African"
  asia              | "Asia"          | "Asian"
  europe            | "Europe"        | "European"
  north_america     | "North America" | "North American"
  south_america     | "South America" | "South American"
  oceania           | "Oceania"       | "Oceanian"
}

// The name as it's written inside a sentence, as in "shown in the Netherlands".
pub fn Country.in_prose(self) -> Text {
  if takes_article.has(self) { "the {@label}" } else { @label }
}

const takes_article: List<Country> = [
  :bahamas, :central_african_republic, :comoros, :dominican_republic, :gambia, :maldives,
  :marshall_islands, :netherlands, :philippines, :seychelles, :solomon_islands,
  :united_arab_emirates, :united_kingdom, :united_states,
]

pub table Country          | label: Str                 | continent: Continent {
  afghanistan              | "Afghanistan"              | :asia
  albania                  | "Albania"                  | :europe
  algeria                  | "Algeria"                  | :africa
  andorra                  | "Andorra"                  | :europe
  angola                   | "Angola"                   | :africa
  antigua_and_barbuda      | "Antigua and Barbuda"      | :north_america
  argentina                | "Argentina"                | :south_america
  armenia                  | "Armenia"                  | :asia
  australia                | "Australia"                | :oceania
  austria                  | "Austria"                  | :europe
  azerbaijan               | "Azerbaijan"               | :asia
  bahamas                  | "Bahamas"                  | :north_america
  bahrain                  | "Bahrain"                  | :asia
  bangladesh               | "Bangladesh"               | :asia
  barbados                 | "Barbados"                 | :north_america
  belarus                  | "Belarus"                  | :europe
  belgium                  | "Belgium"                  | :europe
  belize                   | "Belize"                   | :north_america
  benin                    | "Benin"                    | :africa
  bhutan                   | "Bhutan"                   | :asia
  bolivia                  | "Bolivia"                  | :south_america
  bosnia_and_herzegovina   | "Bosnia and Herzegovina"   | :europe
  botswana                 | "Botswana"                 | :africa
  brazil                   | "Brazil"                   | :south_america
  brunei                   | "Brunei"                   | :asia
  bulgaria                 | "Bulgaria"                 | :europe
  burkina_faso             | "Burkina Faso"             | :africa
  burundi                  | "Burundi"                  | :africa
  cabo_verde               | "Cabo Verde"               | :africa
  cambodia                 | "Cambodia"                 | :asia
  cameroon                 | "Cameroon"                 | :africa
  canada                   | "Canada"                   | :north_america
  central_african_republic | "Central African Republic" | :africa
  chad                     | "Chad"                     | :africa
  chile                    | "Chile"                    | :south_america
  china                    | "China"                    | :asia
  colombia                 | "Colombia"                 | :south_america
  comoros                  | "Comoros"                  | :africa
  congo                    | "Congo"                    | :africa
  costa_rica               | "Costa Rica"               | :north_america
  cote_d_ivoire            | "Côte d’Ivoire"            | :africa
  croatia                  | "Croatia"                  | :europe
  cuba                     | "Cuba"                     | :north_america
  cyprus                   | "Cyprus"                   | :europe
  czechia                  | "Czechia"                  | :europe
  denmark                  | "Denmark"                  | :europe
  djibouti                 | "Djibouti"                 | :africa
  dominica                 | "Dominica"                 | :north_america
  dominican_republic       | "Dominican Republic"       | :north_america
  dr_congo                 | "DR Congo"                 | :africa
  ecuador                  | "Ecuador"                  | :south_america
  egypt                    | "Egypt"                    | :africa
  el_salvador              | "El Salvador"              | :north_america
  equatorial_guinea        | "Equatorial Guinea"        | :africa
  eritrea                  | "Eritrea"                  | :africa
  estonia                  | "Estonia"                  | :europe
  eswatini                 | "Eswatini"                 | :africa
  ethiopia                 | "Ethiopia"                 | :africa
  fiji                     | "Fiji"                     | :oceania
  finland                  | "Finland"                  | :europe
  france                   | "France"                   | :europe
  gabon                    | "Gabon"                    | :africa
  gambia                   | "Gambia"                   | :africa
  georgia                  | "Georgia"                  | :asia
  germany                  | "Germany"                  | :europe
  ghana                    | "Ghana"                    | :africa
  greece                   | "Greece"                   | :europe
  grenada                  | "Grenada"                  | :north_america
  guatemala                | "Guatemala"                | :north_america
  guinea                   | "Guinea"                   | :africa
  guinea_bissau            | "Guinea-Bissau"            | :africa
  guyana                   | "Guyana"                   | :south_america
  haiti                    | "Haiti"                    | :north_america
  honduras                 | "Honduras"                 | :north_america
  hong_kong                | "Hong Kong"                | :asia
  hungary                  | "Hungary"                  | :europe
  iceland                  | "Iceland"                  | :europe
  india                    | "India"                    | :asia
  indonesia                | "Indonesia"                | :asia
  iran                     | "Iran"                     | :asia
  iraq                     | "Iraq"                     | :asia
  ireland                  | "Ireland"                  | :europe
  israel                   | "Israel"                   | :asia
  italy                    | "Italy"                    | :europe
  jamaica                  | "Jamaica"                  | :north_america
  japan                    | "Japan"                    | :asia
  jordan                   | "Jordan"                   | :asia
  kazakhstan               | "Kazakhstan"               | :asia
  kenya                    | "Kenya"                    | :africa
  kiribati                 | "Kiribati"                 | :oceania
  kosovo                   | "Kosovo"                   | :europe
  kuwait                   | "Kuwait"                   | :asia
  kyrgyzstan               | "Kyrgyzstan"               | :asia
  laos                     | "Laos"                     | :asia
  latvia                   | "Latvia"                   | :europe
  lebanon                  | "Lebanon"                  | :asia
  lesotho                  | "Lesotho"                  | :africa
  liberia                  | "Liberia"                  | :africa
  libya                    | "Libya"                    | :africa
  liechtenstein            | "Liechtenstein"            | :europe
  lithuania                | "Lithuania"                | :europe
  luxembourg               | "Luxembourg"               | :europe
  madagascar               | "Madagascar"               | :africa
  malawi                   | "Malawi"                   | :africa
  malaysia                 | "Malaysia"                 | :asia
  maldives                 | "Maldives"                 | :asia
  mali                     | "Mali"                     | :africa
  malta                    | "Malta"                    | :europe
  marshall_islands         | "Marshall Islands"         | :oceania
  mauritania               | "Mauritania"               | :africa
  mauritius                | "Mauritius"                | :africa
  mexico                   | "Mexico"                   | :north_america
  micronesia               | "Micronesia"               | :oceania
  moldova                  | "Moldova"                  | :europe
  monaco                   | "Monaco"                   | :europe
  mongolia                 | "Mongolia"                 | :asia
  montenegro               | "Montenegro"               | :europe
  morocco                  | "Morocco"                  | :africa
  mozambique               | "Mozambique"               | :africa
  myanmar                  | "Myanmar"                  | :asia
  namibia                  | "Namibia"                  | :africa
  nauru                    | "Nauru"                    | :oceania
  nepal                    | "Nepal"                    | :asia
  netherlands              | "Netherlands"              | :europe
  new_zealand              | "New Zealand"              | :oceania
  nicaragua                | "Nicaragua"                | :north_america
  niger                    | "Niger"                    | :africa
  nigeria                  | "Nigeria"                  | :africa
  north_korea              | "North Korea"              | :asia
  north_macedonia          | "North Macedonia"          | :europe
  norway                   | "Norway"                   | :europe
  oman                     | "Oman"                     | :asia
  pakistan                 | "Pakistan"                 | :asia
  palau                    | "Palau"                    | :oceania
  palestine                | "Palestine"                | :asia
  panama                   | "Panama"                   | :north_america
  papua_new_guinea         | "Papua New Guinea"         | :oceania
  paraguay                 | "Paraguay"                 | :south_america
  peru                     | "Peru"                     | :south_america
  philippines              | "Philippines"              | :asia
  poland                   | "Poland"                   | :europe
  portugal                 | "Portugal"                 | :europe
  qatar                    | "Qatar"                    | :asia
  romania                  | "Romania"                  | :europe
  russia                   | "Russia"                   | :europe
  rwanda                   | "Rwanda"                   | :africa
  saint_kitts_and_nevis    | "Saint Kitts and Nevis"    | :north_america
  saint_lucia              | "Saint Lucia"              | :north_america
  saint_vincent            | "Saint Vincent"            | :north_america
  samoa                    | "Samoa"                    | :oceania
  san_marino               | "San Marino"               | :europe
  sao_tome_and_principe    | "São Tomé and Príncipe"    | :africa
  saudi_arabia             | "Saudi Arabia"             | :asia
  senegal                  | "Senegal"                  | :africa
  serbia                   | "Serbia"                   | :europe
  seychelles               | "Seychelles"               | :africa
  sierra_leone             | "Sierra Leone"             | :africa
  singapore                | "Singapore"                | :asia
  slovakia                 | "Slovakia"                 | :europe
  slovenia                 | "Slovenia"                 | :europe
  solomon_islands          | "Solomon Islands"          | :oceania
  somalia                  | "Somalia"                  | :africa
  south_africa             | "South Africa"             | :africa
  south_korea              | "South Korea"              | :asia
  south_sudan              | "South Sudan"              | :africa
  spain                    | "Spain"                    | :europe
  sri_lanka                | "Sri Lanka"                | :asia
  sudan                    | "Sudan"                    | :africa
  suriname                 | "Suriname"                 | :south_america
  sweden                   | "Sweden"                   | :europe
  switzerland              | "Switzerland"              | :europe
  syria                    | "Syria"                    | :asia
  taiwan                   | "Taiwan"                   | :asia
  tajikistan               | "Tajikistan"               | :asia
  tanzania                 | "Tanzania"                 | :africa
  thailand                 | "Thailand"                 | :asia
  timor_leste              | "Timor-Leste"              | :asia
  togo                     | "Togo"                     | :africa
  tonga                    | "Tonga"                    | :oceania
  trinidad_and_tobago      | "Trinidad and Tobago"      | :north_america
  tunisia                  | "Tunisia"                  | :africa
  turkiye                  | "Türkiye"                  | :asia
  turkmenistan             | "Turkmenistan"             | :asia
  tuvalu                   | "Tuvalu"                   | :oceania
  uganda                   | "Uganda"                   | :africa
  ukraine                  | "Ukraine"                  | :europe
  united_arab_emirates     | "United Arab Emirates"     | :asia
  united_kingdom           | "United Kingdom"           | :europe
  united_states            | "United States"            | :north_america
  uruguay                  | "Uruguay"                  | :south_america
  uzbekistan               | "Uzbekistan"               | :asia
  vanuatu                  | "Vanuatu"                  | :oceania
  venezuela                | "Venezuela"                | :south_america
  vietnam                  | "Vietnam"                  | :asia
  yemen                    | "Yemen"                    | :asia
  zambia                   | "Zambia"                   | :africa
  zimbabwe                 | "Zimbabwe"                 | :africa
}
