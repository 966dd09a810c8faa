import ./helpers { date }

fn after_first_year(issued: Str, day: Str) -> Bool { is_after_first_year(date(issued), date(day)) }

test after_first_year {
  "2020-06-15", "2018-06-15" => false
  "2020-06-15", "2020-06-15" => false
  "2020-06-15", "2021-06-14" => false
  "2020-06-15", "2021-06-15" => true
  "2020-06-15", "2022-01-01" => true
  "2023-03-01", "2024-02-29" => false
  "2020-02-29", "2021-02-28" => false
  "2020-02-29", "2021-03-01" => true
  "9999-01-01", "9999-12-31" => false
}

fn bridged(discharged: Str, admitted: Str) -> Bool {
  is_within_six_months(date(discharged), date(admitted))
}

test bridged {
  "2024-01-15", "2024-01-10" => true
  "2024-01-15", "2024-07-15" => true
  "2024-01-15", "2024-07-16" => false
  "2024-08-31", "2025-02-28" => true
  "2024-08-31", "2025-03-01" => false
  "2023-08-31", "2024-02-29" => true
  "2025-02-28", "2025-08-28" => true
  "2025-02-28", "2025-08-29" => false
  "9999-10-01", "9999-12-31" => true
}

fn a_year_after(diagnosed: Str) -> Text { "{twelve_months_after(date(diagnosed))}" }

test a_year_after {
  "2024-07-01" => "2025-07-01"
  "2024-02-29" => "2025-02-28"
  "2023-02-28" => "2024-02-28"
  "9998-12-30" => "9999-12-30"
  "9999-01-01" => "9999-12-31"
}
