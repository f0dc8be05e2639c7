import ./samples { span }

const all_day = Span { start: 0, finish: 1_440 }

expect covered_minutes([], all_day) == 0
expect covered_minutes([span(60, 120), span(60, 120)], all_day) == 60
expect covered_minutes([span(90, 150), span(60, 120), span(150, 160)], all_day) == 100

expect covered_minutes([span(0, 600), span(100, 200), span(300, 400), span(700, 710)], all_day)
  == 610

expect covered_minutes([span(1_400, 1_500), span(-20, 10), span(2_000, 2_100)], all_day) == 50
