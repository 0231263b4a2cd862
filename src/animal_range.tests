// Both readers refuse an animal that's outside the range.
import ./reading { error_after_replacing, heading, tickets_error }
import ./samples { calf_ticket }
import ./tickets { Ticket }
import ./tickets_reader { read_tickets }
import ./units { Class }

// Some animals, whose weight is drawn on, beside or between the edges of the range.
type Herd = Int where 0 <= it <= 200
type AnimalKg = Int where 20 <= it <= 1500
type Nudge = Int where -1 <= it <= 1
type Build = lightest | heaviest | usual(AnimalKg) | any_weight(u32)
data Animals { head: Herd, build: Build, nudge: Nudge }

fn Animals.kg(self) -> Weight {
  if @head == 0 { return 0 }
  hundredths: Int = match @build {
    :lightest => 2000 * @head
    :heaviest => 150_000 * @head
    :usual(each_kg) => 100 * each_kg * @head
    :any_weight(all) => Int(all) + 2
  }

  Weight.units(hundredths + @nudge)
}

fn Animals.could_be_cattle(self) -> Bool { 2000 * @head <= @kg().units <= 150_000 * @head }

test "a ticket is read just if its sold animals and its rejects each average 20 to 1,500 kg" (
  class: Class,
  sold: Animals,
  rejected: Animals,
) {
  if sold.head + rejected.head == 0 { return }
  ticket = Ticket {
    ..calf_ticket("2", sold.head + rejected.head, sold.kg() + rejected.kg()),
    class,
    rejected_head: rejected.head,
    rejected_kg: rejected.kg(),
  }

  text = "{heading}1,A,cow,penned,1,400,0,0\n2,A,{class.name},off_pasture,"
    + "{ticket.head},{ticket.kg},{ticket.rejected_head},{ticket.rejected_kg}\n"
  if sold.could_be_cattle() and rejected.could_be_cattle() {
    expect read_tickets(text)[1] == ticket
  } else {
    part = if sold.could_be_cattle() { "rejected" } else { "sold" }
    expect tickets_error(text)
      == "the {part} animals' average weight must be from 20 to 1,500 kg, on line 3"
  }
}

test "the largest head and the largest weight are out of the range, and don't overflow it" {
  figures = each("{Int.max_value()},1000", "1,{Weight.units(Int.max_value())}")
  expect tickets_error("{heading}1,A,cow,penned,{figures},0,0\n").contains("average")
}

test "a target is read just if it's from 20 to 1,500 kg" (build: Build, nudge: Nudge) {
  animal = Animals { head: 1, build, nudge }
  expect error_after_replacing(`"target_kg": 180`, "\"target_kg\": {animal.kg()}")
    == if animal.could_be_cattle() {
      "accepted"
    } else {
      `"lots[0].slide.target_kg": must be from 20 to 1,500 kg, since it's for one animal`
    }
}
