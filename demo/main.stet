// A program that uses the package. Two nurses work different shift patterns, and day 0 is a Monday.
import endless { Search, Sequence }

table Shift | letter: Str {
  day       | "D"
  night     | "N"
  off       | "."
}

// Shows the lead-in, and then the cycle in brackets.
fn pattern(shifts: Sequence<Shift>) -> Text {
  letters = shifts.map(shift => Text(shift.letter))
  "{letters.lead_in.join("")}[{letters.cycle.join("")}]"
}

fn when(search: Search) -> Text {
  match search {
    :at(day) => "on day {day}"
    :never => "never"
  }
}

fn main() {
  ann = Sequence<Shift>.new([:day, :day], [:day, :day, :night, :night, :off, :off])
  bo = Sequence<Shift>.new([], [:day, :day, :off, :off, :day, :day, :off, :off])
  Console.print("Ann works {pattern(ann)}")
  Console.print("Bo works {pattern(bo)}")

  late_bo = bo.delay(3, :off, max_lead_in: 366)
  Console.print("If Bo starts three days late: {pattern(late_bo)}")

  swapped = ann.override(10, :off, max_lead_in: 366)
  Console.print("If Ann takes day 10 off: {pattern(swapped)}")
  Console.print("That first differs from her usual pattern {when(swapped.first_difference(ann))}")

  Console.print("Ann's Sundays: {pattern(ann.drop(6).sample(7))}")
  if ann.select(bo.map(shift => shift == :off), max_cycle: 1000) is :endless(cover) {
    Console.print("Ann's shifts while Bo is off: {pattern(cover)}")
  }

  pairs = ann.zip(bo, max_cycle: 1000)
  both_off = pairs.matches(pair => pair == (:off, :off))
  Console.print("Days off together in the first year: {both_off.count(0, 365)}")
  Console.print("The millionth is {when(both_off.nth(999_999))}")

  both_at_night = pairs.matches(pair => pair == (:night, :night))
  Console.print("First night shift together: {when(both_at_night.nth(0))}")

  _ = ann.zip(bo, max_cycle: 10) catch refusal { Console.print("With a lower limit, {refusal}") }
}
