fn term_labels(calendar: Calendar) -> Text { calendar.terms().map(term => term.label).join(", ") }

test term_labels {
  :semesters   => "Full year, Fall, Spring, Summer"
  :trimesters  => "Full year, Trimester 1, Trimester 2, Trimester 3, Trimesters 1–2, Trimesters 2–3, Summer"
  :quarters    => "Full year, Quarter 1, Quarter 2, Quarter 3, Quarter 4, Fall, Spring, Summer"
  :whole_years => "Full year, Summer"
}
