import ./ending { ending_after, in_turn, nine_each_but, too_few }
import ./lessons { Lesson }
import ./study { study_of }

const first_line = "machine,repeat,mixing_seconds,heavy,extra_percent,outcome,draws,"
  + "wins_1,wins_2,wins_3,wins_4,wins_5,wins_6,wins_7,wins_8,wins_9,wins_10,"
  + "wins_11,wins_12,wins_13,wins_14,wins_15,wins_16,wins_17,wins_18,wins_19,wins_20"

test "with no finished repeats there are only the headings" {
  expect csv_of(study_of([Setup {}], 5, [])) == "{first_line}\r\n"
}

test "each finished repeat has a line, in the order run" {
  endings = [
    ending_after(0, nine_each_but(30, 8) + in_turn(41)),
    too_few(199),
    ending_after(0, nine_each_but(29, 9) + in_turn(9830)),
  ]

  shown = study_of([Lesson.weighted.setup(), Lesson.nearly_enough.setup()], 5, endings)
  expect csv_of(shown).lines() == [
    first_line,
    "A,1,6.0,4 11 17,30,caught,200,30,8,9,9,9,9,9,9,9,9,9,9,9,9,9,9,9,9,9,9",
    "B,1,3.5,,0,too few draws,199{",10".repeat(19)},9",
    "A,2,6.0,4 11 17,30,not caught,10000,519{",499".repeat(19)}",
  ]
}
