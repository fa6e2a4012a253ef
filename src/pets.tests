fn age_in_march(born: Str) -> Text {
  age(Date.parse(born) else never, Date.of(2027, 3, 10) else never)
}

expect age_in_march("2027-03-04") == "Newborn"
expect age_in_march("2027-03-03") == "1 week"
expect age_in_march("2026-12-11") == "12 weeks"
expect age_in_march("2026-12-10") == "3 months"
expect age_in_march("2026-03-11") == "11 months"
expect age_in_march("2026-03-10") == "1 year"
expect age_in_march("2017-03-11") == "9 years"
